.weekdays { display: flex; flex-flow: row wrap; gap: 0.5rem }
.weekdays label { width: 3.75rem }
