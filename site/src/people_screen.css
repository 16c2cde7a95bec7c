.list > li { gap: 0.75rem; align-items: center }
