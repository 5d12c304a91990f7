.why .warning { color: var(--amber); font-weight: 600 }
.options { display: flex; flex-wrap: wrap; align-items: center; gap: 0.4rem 0.7rem }
