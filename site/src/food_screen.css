.verdict { font-size: 1.35rem }
.card { grid-template-columns: minmax(0, 1fr) }
.shelved { display: grid; gap: 0.5rem 2rem; overflow-wrap: anywhere }
.shelved small { white-space: normal }

@media (width >= 60rem) {
  .shelved { grid-template-columns: 15rem minmax(0, 1fr) 27rem }
  .shelved > .row { justify-content: end }
}
