.history, form { max-width: 44rem }
.history { display: grid; gap: 1rem; padding: 0; list-style: none }
.history li { display: flex; align-items: start; gap: 0.75rem; margin: 0 }
.history li > div { min-width: 0 }
.history p { margin: 0 }
blockquote { margin: 0.4rem 0 0; padding: 0.5rem 0.75rem; border-inline-start: 3px solid var(--input); background: var(--card); color: var(--foreground) }
form { gap: 0.5rem; margin-top: 1.25rem }
