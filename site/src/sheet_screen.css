small { display: block; color: var(--muted-foreground); font-weight: 400; white-space: pre-line }
.what { display: block; max-width: 22rem }
.what a { color: inherit; font-weight: 500; text-decoration: none }
.what.fixed a { font: 700 1.1em var(--font-heading) }
.when { display: inline-block; min-width: 5.6em; text-align: start }
.run-sheet:has(.when > small) .when { min-width: 9em }
.when :global(.report-mark) { display: block }
.who { color: var(--ink) }

.run-sheet { --background: var(--card); padding: 1rem 1.5rem; border: 1px solid var(--border); border-radius: var(--radius); background: var(--card) }
.run-sheet :global(tr:has(.fixed)) { --row-background: var(--muted) }
.run-sheet :global(tr:has(.fixed) .who) { color: var(--muted-foreground) }

@media print {
  .run-sheet { padding: 0; border: 0 }
  .run-sheet :global(table) { width: 100%; font-size: 0.8rem }
  .run-sheet :global(:is(th, td)) { min-width: 0 !important; width: auto !important }
}
