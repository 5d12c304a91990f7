/* Two quick taps are two steps, and not a zoom. */
.stepper { position: relative; display: flex; align-items: center; border: 1px solid var(--border); border-radius: 8px; touch-action: manipulation }
.stepper output { width: 9.75em; font-weight: 600; text-align: center; white-space: nowrap }
/* The page goes on for a window below the stepper, so that step_to can always scroll to hold it still. */
.stepper::after { content: ""; position: absolute; top: 0; width: 1px; height: calc(100vh - 5rem); visibility: hidden }
