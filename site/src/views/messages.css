header { display: flex; flex-wrap: wrap; align-items: end; justify-content: space-between; gap: 0.6rem }
header label { display: flex; align-items: center; gap: 0.6rem; white-space: nowrap }

.requests { display: grid; grid-template-columns: repeat(auto-fill, minmax(min(100%, 28rem), 1fr)); gap: 1rem }

.request {
  display: flex;
  flex-direction: column;
  gap: 0.7rem;
  padding: 1.1rem;
  border-top: 4px solid var(--fill);
  overflow-wrap: anywhere;
}

h3 { display: flex; align-items: center; gap: 0.5rem; color: var(--tone); font-size: 1.1rem }
.why .warning { color: var(--amber); font-weight: 600 }
.options { display: flex; flex-wrap: wrap; align-items: center; gap: 0.4rem 0.7rem }

/* Two quick taps are two steps, and not a zoom. */
.stepper { position: relative; display: flex; align-items: center; border: 1px solid var(--border); border-radius: 8px; touch-action: manipulation }
.stepper output { width: 9.75em; font-weight: 600; text-align: center; white-space: nowrap }
/* The page goes on for a window below the stepper, so that it can always scroll to hold it still. */
.stepper::after { content: ""; position: absolute; top: 0; width: 1px; height: calc(100vh - 5rem); visibility: hidden }

.nothing { padding: 1.2rem; border-radius: 12px; background: var(--well); color: var(--muted-foreground) }
