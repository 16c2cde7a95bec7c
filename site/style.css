@import "stet/look";

@palette { color: #3d7a3a; gray: warm }

:root {
  --radius: 10px;
  --font-size: 15px;
  --amount-width: 11rem; /* room for 100,000 beside the longest unit */
  --font-heading: "Iowan Old Style", Charter, Georgia, serif;
}

.brand { font-family: var(--font-heading) }
main.flow > section { border-top: 1px solid var(--border) }
.alert { max-width: none }

.visitor { max-width: 28rem; margin-inline: auto; padding: 12vh 1rem 2rem }
.sign-in { width: 100%; max-width: 24rem; margin-inline: auto }
.sign-in > svg { width: 2.5rem; height: 2.5rem; color: var(--primary-text) }
.signed-out { visibility: hidden }
.sign-in-again { width: 26rem; border: 0; background: none; box-shadow: none }
.sign-in-again[open] { display: grid; gap: 1rem }
.sign-in-again > .row { order: -1 }
.sign-in-again::backdrop { background: var(--background) }

.with-aside { display: grid; gap: 2rem; align-items: start; grid-template-columns: minmax(0, 1fr) }
@media (width >= 60rem) { .with-aside { grid-template-columns: minmax(0, 1fr) 20rem } }

.form-dialog { width: 31rem; text-align: start; white-space: normal; font-weight: normal }
.form-dialog p { margin: 0 }
.pair { display: grid; grid-template-columns: repeat(2, minmax(0, 1fr)); gap: 1rem }
.pair:has([inputmode=numeric]) { grid-template-columns: repeat(auto-fit, minmax(var(--amount-width), 1fr)) }
.need { justify-content: end }
.need > label { width: var(--amount-width); flex: none }
.need > .field-error { order: 1; flex-basis: 100%; white-space: normal }

@media (width < 40rem) {
  .need { justify-content: start }
  td:has(.need) { flex-basis: 100% }
}

.food-name { font: 600 1.1rem var(--font-heading); overflow-wrap: anywhere }
.food-name:not(:hover) { text-decoration: none }
.use-by > * { white-space: nowrap }
.use-by small { display: inline }

/* On a tablet, this leaves room for the pantry's last column. */
@media (48rem < width < 64rem) { td > .use-by small { display: block } }

/* And this for all five links in the top bar. */
@media (48rem < width < 64rem) { .shell > header > nav svg { display: none } }

/* Each fate has one color, wherever it's drawn. */
:root {
  --unknown: light-dark(#c4bfb6, #6b675f);
  --surplus: light-dark(#eba02f, #f0ae4a);
  --aside: light-dark(#7566cc, #a096ec);
  --expired: light-dark(#c5453b, #ea7c72);
}

.fate-used { --fate: var(--primary) }
.fate-unknown { --fate: var(--unknown) }
.fate-surplus { --fate: var(--surplus) }
.fate-aside { --fate: var(--aside) }
.fate-expired { --fate: var(--expired) }

.fates { display: grid; gap: 0.3rem; padding-block: 0.35rem }
@media (width < 40rem) or (width >= 64rem) { td .fates { min-width: min(20rem, 60vw) } }
.fate-bar { display: flex; gap: 2px; height: 0.6rem }
.fate-bar span { min-width: 4px; border-radius: 1rem; background: var(--fate) }
.fate-key { display: flex; flex-wrap: wrap; gap: 0 0.9rem; margin: 0; padding: 0; list-style: none }
.fate-key li { margin: 0; font-size: 0.82rem; color: var(--muted-foreground) }
.fate-key li::before { content: "● " / ""; color: var(--fate) }
.fates li.fate-surplus { color: var(--foreground); font-weight: 600 }

.tinted {
  border-color: color-mix(in srgb, var(--fate) 45%, var(--card));
  background: color-mix(in srgb, var(--fate) 9%, var(--card));
}

.tallies { display: grid; grid-template-columns: repeat(3, minmax(0, 1fr)); gap: min(1rem, 2vw) }
.tally { display: grid; align-content: start; padding: min(1rem, 2.5vw); color: inherit; text-decoration: none }
.tally:hover { border-color: var(--fate) }
.tally span { font-size: clamp(0.75rem, 3vw, 1em) }
.tally strong { font-size: clamp(0.95rem, 3.6vw, 1.6rem); letter-spacing: -0.02em }
