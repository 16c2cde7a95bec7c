.pick { display: grid; grid-template-columns: 1fr var(--amount-width); gap: 0.25rem 1rem; align-items: center }
.pick :global(.use-by) { display: flex; flex-wrap: wrap; align-items: baseline; gap: 0 0.3em }
.detail { margin: 0; font-size: 0.85rem; color: var(--muted-foreground); overflow-wrap: anywhere }
.promised { font-weight: 600; color: var(--aside) }
.too-early { font-weight: 600; color: var(--expired) }
.pick :global(.field-error) { grid-column: 1 / -1 }

/* On a phone, the amount goes below its delivery. */
@media (width < 30rem) { .pick { grid-template-columns: minmax(0, 1fr) } }
