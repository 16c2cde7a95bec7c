.piles {
  display: grid;
  grid-template-columns: repeat(auto-fill, minmax(15.5rem, 1fr));
  gap: 1rem;
  padding: 0;
  list-style: none;
}

.pile {
  display: flex;
  flex-direction: column;
  gap: 0.2rem;
  margin: 0;
  padding: 1rem;
  break-inside: avoid;
}

.pile > * { margin: 0; overflow-wrap: anywhere }
.pile strong { font-size: 1.6rem; font-weight: 650; letter-spacing: -0.02em }
.pile > .row { margin-top: auto; padding-top: 0.6rem }
.pile > .row:empty { display: none }

@media print { .pile > .row { display: none } }
