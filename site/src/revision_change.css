p { margin: 0 }
.change-label { font-size: 0.8125rem; font-weight: 600; color: var(--muted-foreground) }
.change :global(.prose-toolbar) { display: none }
