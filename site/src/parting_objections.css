.parting {
  --gap: 0.375rem;
  padding: 0.75rem 1rem;
  border: 1px solid var(--standing);
  border-radius: var(--radius);
  background: color-mix(in srgb, var(--standing) 8%, var(--card));
  overflow-wrap: anywhere;
}
ul { margin: 0; padding-inline-start: 1.25rem; list-style: disc }
