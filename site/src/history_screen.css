.history { max-width: 48rem; overflow-wrap: anywhere }
li { align-items: start }
details { padding: 0; border: 0 }
summary { padding: 0.15rem 0; color: var(--muted-foreground); font-weight: 400 }
p { margin: 0 }
