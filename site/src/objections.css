.objection { --gap: 0.375rem; padding: 0.75rem 1rem; border-radius: var(--radius); background: var(--muted) }
.objection.is-objected { background: color-mix(in srgb, var(--standing) 8%, var(--card)) }
.who { --gap: 0.375rem; font-size: 0.8125rem; color: var(--muted-foreground) }
.who strong { color: var(--foreground) }
.reply { padding-inline-start: 0.75rem; border-inline-start: 2px solid var(--primary) }
.link { align-self: start; justify-self: start; font-size: 0.8125rem }
