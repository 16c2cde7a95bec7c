.plan { display: grid; gap: 1.5rem 2rem; align-items: start; grid-template-columns: minmax(0, 1fr) }
.card { grid-template-columns: minmax(0, 1fr) }
.list strong { flex: none }
.list small { white-space: normal }
.chooser input { width: auto }

/* On a phone, the shopping list comes first. */
@media (width >= 60rem) {
  .plan { grid-template-columns: minmax(0, 1fr) 22rem }
  .card { order: 1 }
}

@media print { .chooser { display: none } }
