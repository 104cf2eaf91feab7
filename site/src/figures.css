.plate, .changed-original {
  --ink: var(--foreground);
  --paper: var(--card);
  margin-top: 1.5rem;
  print-color-adjust: exact;
}

/* The two columns share their rows, so the captions and the keys line up. */
.plate {
  display: grid;
  grid-template-columns: repeat(auto-fit, minmax(min(var(--figure-width, 22rem), 100%), 1fr));
  gap: 1.25rem 2rem;
}
.column { display: grid; grid-row: span 2; grid-template-rows: subgrid; grid-template-columns: minmax(0, 1fr) }
.lost { --mark: var(--destructive); --wash: var(--destructive-soft) }
.added { --mark: var(--success); --wash: var(--success-soft) }
/* Words that moved to another column, or that follow a join or a split. */
.rearranged { --mark: var(--primary-text); --wash: color-mix(in srgb, var(--primary-text) 12%, transparent) }

figure { display: flex; flex-direction: column; gap: 0.6rem; margin: 0 }
figcaption { color: var(--foreground); font: italic 1rem var(--font-book) }
figcaption b { margin-inline-end: 0.3rem; font-style: normal; letter-spacing: 0.04em; text-transform: uppercase }

.drawing {
  flex: 1;
  padding: 1.25rem min(1.5rem, 3vw);
  overflow-x: auto;
  border: 1.5px solid var(--ink);
  background: var(--paper);
  color: var(--ink);
  font: 1.0625rem / 1.6 var(--font-book);
  overflow-wrap: break-word;
}
.drawing > * + *, .drawing li + li { margin-top: 0.4rem }
.drawing ul { padding-inline-start: 1.25rem; list-style: disc }
.drawing ol { padding-inline-start: 1.5rem; list-style: decimal }
.drawing table { display: table; width: 100%; border-block: 1.5px solid var(--ink); border-collapse: collapse; font: inherit }
.drawing td { height: auto; padding: 0.3rem 0.6rem; border-bottom: 1px solid var(--border); vertical-align: baseline; white-space: normal }
.kind-sidebar p { padding: 0.2rem 1rem; border-inline-start: 4px solid var(--ink); background: var(--secondary) }
.drawing.kind-sidebar p { margin: 0 }
.kind-footnote { font-size: 0.9375rem }
.kind-caption { font-style: italic }

del, ins, mark { background: var(--wash); color: var(--mark); text-decoration: none }
del { border-bottom: 2px dotted }
ins { border-bottom: 2px solid }
mark { padding: 0; border-bottom: 2px dashed; border-radius: 0 }
.lit { outline: 2px solid var(--mark) }

.balloon {
  display: inline-grid;
  flex: none;
  place-items: center;
  min-width: 1.25rem;
  height: 1.25rem;
  padding-inline: 0.15rem;
  border: 1.5px solid var(--mark);
  border-radius: 1rem;
  background: var(--paper);
  color: var(--mark);
  font: 700 0.6875rem / 1 var(--font-sans);
  user-select: none;
}
.lit .balloon, .key li:hover .balloon { background: var(--mark); color: var(--paper) }

/* ::before is a strut that makes room above its line, and ::after is the leader line. */
.leader { position: relative; white-space: nowrap }
.leader::before { content: ""; display: inline-block; height: 2.7rem }
.leader::after { content: ""; position: absolute; bottom: calc(100% - 2px); left: 0.15rem; height: 0.85rem; border-left: 1.5px solid var(--mark); rotate: 42deg; transform-origin: bottom }
.leader .balloon { position: absolute; bottom: calc(100% + 0.3rem); left: 0.55rem; z-index: 1 }

.key h3 { padding-bottom: 0.3rem; border-bottom: 1px solid var(--border); color: var(--muted-foreground); font: 600 0.75rem var(--font-sans); letter-spacing: 0.06em; text-transform: uppercase }
.key ol { margin: 0; padding: 0; list-style: none }
.key li { display: flex; align-items: baseline; gap: 0.6rem; margin: 0; padding-block: 0.35rem; border-bottom: 1px solid var(--border) }
.key q { flex: 1; min-width: 0; font: 1rem var(--font-book); overflow-wrap: anywhere }
.key .rearrangement { max-width: 40%; color: var(--mark) }
.key q::before, .key q::after { color: var(--muted-foreground) }

/* Paper can't scroll, so a wide table gets smaller type, and then its words are broken. */
@media print {
  .plate { grid-template-columns: minmax(0, 1fr) }
  .drawing table { font-size: clamp(0.5rem, 7rem / var(--columns), 1em) }
  .drawing td { padding-inline: 0.3em; overflow-wrap: anywhere }
  td .leader { white-space: normal }
}
