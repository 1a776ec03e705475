.timeline {
  container-type: inline-size;
  border: 1px solid var(--border);
  border-radius: var(--radius);
  background: var(--card);
  overflow: hidden;
  print-color-adjust: exact;
}

/* The axis, the rows and the guides share these columns, so that they line up. */
.line {
  display: grid;
  grid-template: "start name track result" 100% / 4rem minmax(8rem, 18%) minmax(0, 1fr) 8.5rem;
  align-items: center;
  column-gap: 0.6rem;
  width: 100%;
  height: 2.75rem;
  padding: 0 0.9rem;
  border-radius: 0;
  text-align: start;
  outline-offset: -2px;
}

.lines { position: relative }
.track { grid-area: track; position: relative; height: 100% }
.result { grid-area: result; display: grid; justify-items: end; white-space: nowrap }
.start { grid-area: start; font-variant-numeric: tabular-nums; white-space: nowrap }

.name { grid-area: name; display: grid; line-height: 1.25 }
.name > * { overflow: hidden; text-overflow: ellipsis; white-space: nowrap }
.name strong { justify-self: start; max-width: 100%; font-weight: 500 }
.name small { color: var(--ink) }
.name :global(svg) { width: 0.9em; height: 0.9em; margin-inline-end: 0.2em }

.axis { height: 2rem; border-bottom: 1px solid var(--border) }
.axis .track > span {
  position: absolute;
  top: 50%;
  translate: -50% -50%;
  font-size: 0.75rem;
  white-space: nowrap;
  color: var(--muted-foreground);
}

.line.fixed { --ink: var(--muted-foreground); --mark: var(--foreground); background: var(--muted) }
.line.fixed strong { font: 700 1.05em var(--font-heading) }
button.line:hover { background: var(--secondary) }
button.line[aria-pressed=true] { background: var(--accent); box-shadow: inset 3px 0 var(--primary) }
button.line.missed { --mark: var(--destructive); background: var(--destructive-soft) }

.bar, .slack, .was, .overrun { position: absolute; top: 50%; translate: 0 -50% }
.bar { z-index: 1; height: 1.1rem; min-width: 3px; border-radius: 4px; background: var(--mark) }
.slack {
  height: 0.55rem;
  border-right: 2px solid var(--mark);
  background: color-mix(in oklab, var(--mark) 18%, transparent);
}

/* While a delay is tried, it's striped, and an outline shows where each pushed task was. */
.was { height: 1.1rem; border: 1px dashed var(--mark); border-radius: 4px }
.overrun {
  z-index: 1;
  height: 1.1rem;
  border: 1px solid var(--primary-text);
  border-radius: 4px;
  background: repeating-linear-gradient(135deg, var(--primary-text) 0 2px, var(--card) 2px 5px);
}
.pushed .start { color: var(--primary-text); font-weight: 700 }

/* A done task is a dot at its end. */
.done .start { display: grid; line-height: 1.15; color: var(--muted-foreground) }
.done .bar { height: 0.7rem; min-width: 0.7rem; translate: -50% -50%; border-radius: 50% }

/* A fixed moment starts with a diamond, which shows even if it has no length. */
.fixed .bar { height: 0.45rem; min-width: 0 }
.fixed .bar::before {
  content: "";
  position: absolute;
  top: 50%;
  left: 0;
  width: 0.75rem;
  height: 0.75rem;
  translate: -50% -50%;
  rotate: 45deg;
  border-radius: 2px;
  background: inherit;
}

.guides { position: absolute; inset: 0; height: 100%; pointer-events: none }
.guides svg { width: 100%; overflow: visible }
.guides path { fill: none; vector-effect: non-scaling-stroke }
.hour { stroke: var(--border) }
.pin { stroke: var(--input); stroke-dasharray: 3 4 }
.pin.missed { stroke: var(--destructive); stroke-width: 2 }
.link { stroke: var(--primary-text); stroke-width: 2 }

/* On a phone, the bars go under the words. */
@container (width < 40rem) {
  .line {
    grid-template: "start name result" 1fr "track track track" 1.1rem / auto minmax(0, 1fr) auto;
    height: 4rem;
    padding-block: 0.3rem;
  }

  .axis, .guides { grid-template: "track" 100% / 100%; padding-block: 0 }
  .axis { height: 2rem }
  .guides { height: 100%; opacity: 0.45 }
  .hour { display: none }
  .bar, .was, .overrun { height: 0.55rem }
}
