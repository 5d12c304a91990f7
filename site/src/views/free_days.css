.days { display: flex }

.day {
  display: grid;
  flex: 1;
  grid-template-rows: 1rem 1rem auto;
  justify-items: center;
  gap: 0;
  min-width: 0;
  padding: 0.4rem 0 0.3rem;
  border-radius: 0;
  font-size: 0.8rem;
  white-space: nowrap;
}

.day b, .day small { font-size: 0.7rem }
.day small { color: var(--muted-foreground) }
.day span { display: grid; place-items: center; width: 1.45rem; height: 1.45rem; border-radius: 50% }
.day.today span { background: var(--foreground); color: var(--paper); font-weight: 700 }
.day[aria-pressed=true] { background: var(--free); box-shadow: inset 0 3px #3d9be0; font-weight: 700 }
.day.booked { box-shadow: inset 0 3px var(--foreground); background: var(--well); opacity: 1 }
.day:hover span { outline: 2px solid #3d9be0 }
.day:focus-visible { outline-offset: -2px }

.week { display: flex; flex-wrap: wrap; align-items: center; gap: 0.3rem 0.7rem }
.week > :first-child { font-weight: 600 }
.week div { display: flex; gap: 0.2rem }

.week button {
  display: grid;
  place-items: center;
  width: 1.9rem;
  height: 1.9rem;
  border: 1px solid var(--border);
  border-radius: 50%;
  font-size: 0.75rem;
}

.week button[aria-pressed=true] { border: 2px solid #3d9be0; background: var(--free); font-weight: 700 }
