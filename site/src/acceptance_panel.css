.standing { min-height: 3.5rem; padding: 0.625rem 1rem; border-radius: var(--radius); background: var(--muted) }
.standing.is-approved { background: color-mix(in srgb, var(--standing) 12%, var(--card)) }
.standing > :global(svg) { color: var(--standing, var(--muted-foreground)) }
button:not(.primary) { background: var(--card); border: 1px solid var(--border) }
p { flex: 1 1 14rem }
progress { flex: 0 1 16rem }

@media print {
  button { display: none }
}
