.pick { display: grid; grid-template-columns: 1fr 7.5rem; gap: 0.25rem 1rem; align-items: center }
.detail { margin: 0; font-size: 0.85rem; color: var(--muted-foreground); overflow-wrap: anywhere }
.promised { font-weight: 600; color: var(--aside) }
.pick :global(.field-error) { grid-column: 1 / -1 }
