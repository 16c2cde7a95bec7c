.kind-taken { --fate: var(--primary) }
.kind-set_aside, .kind-given_away { --fate: var(--aside) }
.kind-thrown_out { --fate: var(--expired) }
.badge { background: color-mix(in srgb, var(--fate, var(--unknown)) 22%, var(--card)) }
