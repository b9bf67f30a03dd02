select { width: 14rem }
.entry {
  display: grid;
  grid-template-columns: auto minmax(0, 1fr) auto;
  align-items: center;
  gap: 0.25rem 0.75rem;
  padding: 0.75rem 1.25rem;
}
.entry > :global(*) { margin: 0 }
.deed { overflow-wrap: anywhere }
.muted { font-size: 0.8125rem }
.details { grid-column: 2 / -1 }

/* A comparison is always of one paragraph, so it needn't count them. */
.entry :global(.prose-toolbar) { display: none }
details p { margin-top: 0.5rem }
