.plan-day { display: grid; grid-template-columns: minmax(0, 1fr); gap: 0.6rem; padding-block: 0.8rem }
.plan-day + .plan-day { border-top: 1px solid var(--border) }
.plan-day h2, .plan-day h3 { margin: 0; font-size: 1.05rem }

.meal {
  display: grid;
  grid-template-columns: minmax(0, 1fr) auto;
  gap: 0.2rem;
  margin: 0;
  padding: 0.6rem 0.9rem;
  overflow-wrap: anywhere;
}

.meal ul { grid-column: 1 / -1; display: flex; flex-wrap: wrap; gap: 0.2rem 1.25rem; padding: 0 }
.meal ul, .meal li { margin: 0; list-style: none }
.meal.off h3, .meal.off ul { color: var(--muted-foreground); text-decoration: line-through }
