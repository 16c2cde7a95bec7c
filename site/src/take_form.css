.pick { display: grid; grid-template-columns: 1fr 8.5rem; gap: 0.25rem 1rem; align-items: center }
.pick p { margin: 0; font-size: 0.85rem }
.pick .badge { margin-inline-start: 0.5rem }
.pick :global(.field-error) { grid-column: 1 / -1 }
