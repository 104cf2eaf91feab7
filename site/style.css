@import "stet/look";

/* The build works out the page's colors from this one, which is the blue of a workshop manual's cover. */
@palette { color: #1f4e79; gray: warm }

:root {
  --radius: 4px;
  --font-book: Charter, "Bitstream Charter", "Iowan Old Style", Georgia, serif;
  --font-heading: var(--font-book);
}

.brand { font-family: var(--font-book) }
.me, .person { display: inline-flex; align-items: center; gap: 0.6rem; color: inherit; text-decoration: none }
.me { line-height: 1.2 }
.me small { display: block; color: var(--muted-foreground) }
.typed { white-space: pre-line; overflow-wrap: anywhere }
.short-form { max-width: 28rem }
.full-form { max-width: none }
.full-form input { width: 100% }
.full-form footer { align-items: center }
.full-form p { max-width: none; margin: 0 }

.sign-in { width: 100%; max-width: 24rem; margin-inline: auto }
.signed-out { visibility: hidden }
.sign-in-again { width: 26rem; border: 0; background: none; box-shadow: none }
.sign-in-again[open] { display: grid; gap: 1rem }
.sign-in-again > .row { order: -1 }
.sign-in-again::backdrop { background: var(--background) }
fieldset[name=code] { display: contents }

@media print {
  .screen-only { display: none }
}
