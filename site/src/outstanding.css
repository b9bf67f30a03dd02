.panel.outstanding { --gap: 0; max-height: 55vh; overflow-y: auto; margin-inline: -0.5rem }
h2 { padding: 0 0.5rem 0.5rem }
button {
  display: grid;
  grid-template-columns: auto minmax(0, 1fr);
  gap: 0.125rem 0.5rem;
  align-items: center;
  padding: 0.5rem;
  border-radius: var(--radius);
  text-align: start;
}
button:hover { background: var(--muted) }
.excerpt, small { grid-column: 2 }
small { color: var(--muted-foreground); white-space: normal; overflow-wrap: anywhere }
