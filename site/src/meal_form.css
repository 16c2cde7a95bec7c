.meal-line { display: grid; grid-template-columns: minmax(0, 1fr) 8rem auto; gap: 0.4rem; align-items: start }
.meal-line :global([role=combobox]) { width: 100% }
