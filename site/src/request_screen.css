hgroup { overflow-wrap: anywhere }
.brief { margin-top: 1.5rem }
.brief:empty { display: none }
.brief p { flex: 1 1 24rem; font: 1.0625rem / 1.5 var(--font-book) }
.brief label { display: flex; align-items: center; gap: 0.5rem; white-space: nowrap }
