.wedding-card { display: flex; gap: 1rem; align-items: center; color: inherit; text-decoration: none }
.wedding-card:hover { border-color: var(--primary) }
.wedding-card h3 { font: 700 1.25rem var(--font-heading) }
.wedding-card .row { margin-top: 0.5rem }

.date {
  display: grid;
  flex: none;
  width: 4rem;
  padding: 0.5rem 0;
  border-radius: var(--radius);
  background: var(--selected);
  color: var(--primary-text);
  text-align: center;
}
.date b { font: 700 1.7rem/1.1 var(--font-heading) }
.date small { color: inherit; text-transform: uppercase }
