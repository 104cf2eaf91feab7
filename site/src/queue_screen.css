.tally { color: var(--muted-foreground); font-variant-numeric: tabular-nums }
.passage-cell { display: grid; gap: 0.1rem; padding-block: 0.3rem }
.passage-cell a { font-weight: 600 }
.your-turn { color: var(--primary-text) }
