.same-page {
  padding: 0.85rem 1rem;
  border: 1px solid var(--input);
  border-inline-start: 4px solid var(--primary);
  overflow-wrap: anywhere;
}
h2 { margin: 0; font: 600 0.75rem var(--font-sans); letter-spacing: 0.08em; text-transform: uppercase }
.hint { font-size: 0.8125rem }
ul { margin: 0; padding: 0; list-style: none }
li { display: flex; flex-wrap: wrap; align-items: baseline; gap: 0.1rem 0.6rem; max-width: none; margin: 0.4rem 0 0 }
.same-page > p { margin: 0.4rem 0 0 }
