.cell-check {
  --tone: var(--warning);
  margin-top: 1.5rem;
  padding: 0.85rem 1rem;
  border: 1px solid var(--input);
  border-inline-start: 4px solid var(--tone);
  overflow-wrap: anywhere;
  print-color-adjust: exact;
}
.matched { --tone: var(--success) }
h2, h3 { margin: 0; font: 600 0.75rem var(--font-sans); letter-spacing: 0.08em; text-transform: uppercase }
p { max-width: none }
.verdict { display: flex; gap: 0.5rem; margin: 0.4rem 0 0; font-weight: 600 }
.verdict > :global(svg) { flex: none; margin-top: 0.2em; color: var(--tone) }
.first { margin: 0.85rem 0 0 }
ul { margin: 0.4rem 0 0; padding: 0; list-style: none }
li { display: flex; align-items: baseline; gap: 0.6rem; max-width: none; margin: 0; padding-block: 0.35rem; border-top: 1px solid var(--border); break-inside: avoid }
li > span { flex: 1; min-width: 0; font: 1rem / 1.4 var(--font-book) }
li > small { flex: none }
