.sign-offs { display: grid; grid-template-columns: repeat(3, 1fr); gap: 1px; padding: 0; border: 1px solid var(--input); background: var(--input); list-style: none }
li { display: flex; flex-direction: column; gap: 0.5rem; margin: 0; padding: 0.85rem 1rem; background: var(--background) }
li > .row h2 { font: 600 0.75rem var(--font-sans); letter-spacing: 0.08em; text-transform: uppercase }
li > p { margin: 0; color: var(--muted-foreground) }
.skipped { background: repeating-linear-gradient(135deg, var(--background) 0 7px, var(--secondary) 7px 9px) }
.yours { background: var(--selected) }
.stamp { padding: 0.1rem 0.45rem; border: 1.5px solid; border-radius: 3px; font-size: 0.75rem }
.stamp.muted { border-style: dashed; font-weight: 500 }
.stamp.success { rotate: -3deg }
textarea { max-height: 50dvh }
.buttons { margin-top: auto }
.buttons:not(:has(button)) { display: none }

@media screen and (max-width: 44rem) {
  .sign-offs { grid-template-columns: 1fr }
}
