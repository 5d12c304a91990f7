label { display: flex; align-items: center; gap: 0.6rem; white-space: nowrap }
