.welcome {
  display: grid;
  grid-template-columns: repeat(auto-fit, minmax(min(20rem, 100%), 1fr));
  gap: 2rem 4rem;
  align-items: center;
  max-width: 64rem;
  min-height: 100dvh;
  margin-inline: auto;
  padding: 2rem 1.5rem;
}

h1 { font-size: clamp(2rem, 5vw, 3rem); line-height: 1.1 }
.wordmark { font: 700 1.3rem var(--font-heading); color: var(--primary-text) }
.pitch { font-size: 1.1rem; color: var(--muted-foreground) }
rect { fill: var(--mark) }
.pin { stroke: var(--input); stroke-dasharray: 3 4 }
.diamond { fill: var(--foreground) }
