small { display: block; color: var(--muted-foreground); font-weight: 400; white-space: pre-line }
.what { display: block; max-width: 22rem }
.what small, .run-sheet :global(.table-choices span) { unicode-bidi: plaintext }
.what a { color: inherit; font-weight: 500; text-decoration: none }
.what.fixed a { font: 700 1.1em var(--font-heading) }
.when { display: inline-block; min-width: min(5.6em, 100%); text-align: start }
.run-sheet:has(.when > small) .when { min-width: min(9em, 100%) }
.when :global(.report-mark) { display: block }
.who { color: var(--ink) }

.run-sheet { --background: var(--card); padding: 1rem 1.5rem; border: 1px solid var(--border); border-radius: var(--radius); background: var(--card) }
.run-sheet :global(tr:has(.fixed)) { --row-background: var(--muted) }
.run-sheet :global(tr:has(.fixed) .who) { color: var(--muted-foreground) }

/* No text sets a column's width. It wraps, in the middle of a word if it has to. */
.run-sheet :global(:is(td, .badge, .report-mark)) { white-space: normal; overflow-wrap: anywhere }

/* The table indents a column that follows a numeric one, which leaves a name too little room.
   On a narrower screen the rows are cards, and that indent holds the label. */
@media screen and (width > 48rem) {
  .run-sheet :global(.numeric + :is(th, td)) { padding-inline-start: 0.75rem }
}

@media print {
  .run-sheet { padding: 0; border: 0 }
  .run-sheet :global(table) { table-layout: fixed; width: 100%; font-size: 0.8rem }
  .run-sheet :global(:is(th, td)) { min-width: 0 !important; width: auto !important; padding-inline: 0.35rem }
  .run-sheet :global(th:first-child) { width: 22% !important }
  .run-sheet :global(th[aria-label=Spare]) { width: 19% !important }
}
