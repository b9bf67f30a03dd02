p { margin: 0 }
.change-label { margin-bottom: 0.25rem; font-size: 0.8125rem; font-weight: 600; color: var(--muted-foreground) }
