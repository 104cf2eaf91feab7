.door { display: grid; gap: 1.5rem 5rem; align-content: center; max-width: 66rem; min-height: 100dvh; margin-inline: auto; padding: 2rem 1.25rem }
h1 { font-size: 2.5rem }
hgroup p { margin-top: 0.5rem; font: 1.125rem / 1.5 var(--font-book) }
.example { --figure-width: 13rem }

@media (min-width: 60rem) {
  .door { grid-template-columns: 1fr 22rem }
  .form { grid-area: 1 / 2 / 3; align-self: center }
}
