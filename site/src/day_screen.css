.on-the-day { max-width: 36rem; margin-inline: auto; overflow-wrap: anywhere }
h1 { font-size: 1.5rem }
hgroup { flex: 1; min-width: 0 }
.segmented { flex: none }
.segmented > button { min-height: 2.75rem }

article { display: grid; gap: 0.5rem; padding: 1rem; border-inline-start: 4px solid var(--mark) }
article > * { margin: 0 }
article > header { display: flex; justify-content: space-between; align-items: start; gap: 0.75rem }
h3 { font-size: 1.1rem }
.when { font-size: 1.15rem; font-variant-numeric: tabular-nums }
.done { background: none; box-shadow: none }

/* These are pressed with a thumb. */
article :global(.report-buttons > button) { flex: 1 0 auto; min-height: 2.75rem }
