@import "stet/look";

@palette { color: #3d7a3a; gray: warm }

:root {
  --radius: 10px;
  --font-size: 15px;
  --font-heading: "Iowan Old Style", Charter, Georgia, serif;
}

.brand { font-family: var(--font-heading) }

.visitor { padding-top: 12vh }
.sign-in { width: 100%; max-width: 24rem; margin-inline: auto }
.sign-in > svg { width: 2.5rem; height: 2.5rem; color: var(--primary-text) }
.signed-out { visibility: hidden }
.sign-in-again { width: 26rem; border: 0; background: none; box-shadow: none }
.sign-in-again[open] { display: grid; gap: 1rem }
.sign-in-again > .row { order: -1 }
.sign-in-again::backdrop { background: var(--background) }

.with-aside { display: grid; gap: 2rem; align-items: start; grid-template-columns: minmax(0, 1fr) }
@media (width >= 60rem) { .with-aside { grid-template-columns: minmax(0, 1fr) 20rem } }
