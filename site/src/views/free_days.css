.days { display: flex }

.day {
  display: grid;
  flex: 1;
  grid-template-rows: 1rem 1rem auto;
  justify-items: center;
  gap: 0;
  min-width: 0;
  padding: 0.4rem 0 0.3rem;
  border-radius: 0;
  font-size: 0.8rem;
  white-space: nowrap;
}

.day b, .day small { font-size: 0.7rem }
.day small { color: var(--muted-foreground) }
.day span { display: grid; place-items: center; width: 1.45rem; height: 1.45rem; border-radius: 50% }
.day.today span { background: var(--foreground); color: var(--paper); font-weight: 700 }
.day.free { background: var(--free); box-shadow: inset 0 3px #3d9be0; font-weight: 700 }
