.list > li { gap: 0.75rem; align-items: center }
.list small { white-space: normal; overflow-wrap: anywhere }
