.timeline {
  display: grid;
  grid-template-columns: max-content max-content repeat(14, minmax(max-content, 1fr));
  gap: 0.6rem 3px;
  padding-bottom: 0.5rem;
  overflow-x: auto;
  font-variant-numeric: tabular-nums;
}

.line { display: grid; grid-column: 1 / -1; grid-template-columns: subgrid; align-items: center }
.line > :nth-child(-n + 2) { display: grid; justify-items: start; padding-inline-end: 1rem }
.heading { align-items: end; font-size: 0.8rem; color: var(--muted-foreground) }

.date { display: grid; min-width: 2.4rem; text-align: center }
.date b { font-size: 1rem; color: var(--foreground) }
.date.closed b { font-weight: normal; color: inherit; text-decoration: line-through }
.date.today span { font-weight: 600; color: var(--primary-text) }

.day { position: relative; display: grid; place-items: center; height: 2.4rem; font-weight: 600 }
.day.on-shelf { background: linear-gradient(var(--unknown), var(--unknown)) center / 100% 4px no-repeat }
.day.used { border-radius: 6px; background: var(--primary); color: var(--primary-foreground) }
.day.too-late { border-inline-end: 8px solid var(--surplus); border-radius: 6px }
.day.short { border-radius: 6px; background: var(--expired); color: var(--card) }
.day.due { height: auto; min-height: 2.4rem; border: 1px solid var(--unknown); border-radius: 6px; padding-inline: 2px }
.day small { font-weight: normal; color: var(--muted-foreground) }
.day .not-lasting { color: var(--expired) }
.meal b { max-width: 11rem; overflow-wrap: anywhere }

/* On a phone, a line's words go above its days, which leaves room for a week of them. */
@media (width < 40rem) {
  .timeline { grid-template-columns: repeat(14, minmax(max-content, 1fr)) }
  .heading > :nth-child(-n + 2) { display: none }
  .line:not(.heading) { row-gap: 0.25rem }
  .line:not(.heading) > :first-child { grid-column: 1 / 5; padding: 0 }
  .line:not(.heading) > :nth-child(2) { grid-column: 5 / -1 }

  /* The short days may be out of sight, so their total and its last date mustn't be. */
  .line.shortage > :first-child { grid-column: 1 / 3 }
  .line.shortage > :nth-child(2) { grid-column: 3 / -1 }
}
