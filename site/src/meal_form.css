.meal-line { display: grid; grid-template-columns: minmax(0, 1fr) var(--amount-width) auto; gap: 0.4rem; align-items: start }
.meal-line :global([role=combobox]) { width: 100% }

/* On a phone, a food's name gets the whole width. */
@media (width < 30rem) {
  .meal-line { grid-template-columns: minmax(0, 1fr) auto }
  .meal-line > :first-child { grid-column: 1 / -1 }
}
