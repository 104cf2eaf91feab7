.about { display: flex; flex-wrap: wrap; gap: 1rem }
.about > :global(div) { flex: 1 1 16rem; min-width: 0 }
.about > div.page { flex: 0 1 8rem }
.passages { display: grid; grid-template-columns: repeat(auto-fit, minmax(min(22rem, 100%), 1fr)); gap: 1rem 2rem; align-items: start }
.passage { min-height: 10rem; font-family: var(--font-book); font-size: 1rem }
.starters:empty { display: none }
.forecast { display: flex; flex: 1 1 18rem; align-items: center; gap: 0.5rem; color: var(--primary-text); font-weight: 600 }
