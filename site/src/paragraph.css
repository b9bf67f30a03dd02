.paragraph {
  display: grid;
  grid-template-columns: 2rem minmax(0, 1fr);
  gap: 0.5rem;
  padding: 1.25rem 1.5rem 1rem 1.25rem;
  border-inline-start: 3px solid var(--standing, transparent);
  outline-offset: -2px;
  scroll-margin-top: 5rem;
}
.paragraph.is-approved { border-inline-start-color: transparent }
.badge { font-family: var(--font-sans) }
.stack { --gap: 0.75rem }
.wording { margin: 0 }
.move { display: flex; align-items: center; gap: 0.375rem; margin: 0; font-size: 0.875rem; overflow-wrap: anywhere }
.numeral { font: 600 1rem/1.8rem var(--font-prose); color: var(--muted-foreground) }

.stances {
  display: flex;
  flex: 1 1 14rem;
  flex-wrap: wrap;
  gap: 0.25rem 1rem;
  margin: 0;
  padding: 0;
  font-size: 0.8125rem;
  color: var(--muted-foreground);
}
.stances li { display: flex; align-items: center; gap: 0.3rem; overflow-wrap: anywhere }

@media (max-width: 40rem) {
  .paragraph { grid-template-columns: auto minmax(0, 1fr); padding: 1rem 0.75rem }

  /* With no margin to set it apart, the number could be read as one of the words. */
  .numeral {
    align-self: start;
    min-width: 1.75rem;
    padding-inline: 0.25rem;
    border: 1px solid var(--border);
    border-radius: var(--radius);
    background: var(--muted);
    font: 600 0.8125rem/1.625rem var(--font-sans);
    text-align: center;
  }
}
