.history, form { max-width: 44rem }
.history { display: grid; gap: 1rem; padding: 0; list-style: none }
.history li { display: flex; align-items: start; gap: 0.75rem; margin: 0 }
.history li > div { min-width: 0 }
blockquote { margin-top: 0.4rem; color: var(--foreground) }
