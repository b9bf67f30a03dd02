/* It comes last, so it shifts nothing above it, and scrolling to the end uncovers everything. */
.change-notice {
  position: sticky;
  bottom: calc(var(--look-bars) - 2.5rem); /* This is just above the bottom bar, if there is one. */
  z-index: 1;
  display: grid;
  grid-template-columns: minmax(0, 1fr) auto;
  gap: 0.25rem 0.75rem;
  align-items: center;
  box-shadow: 0 0.25rem 1rem rgb(0 0 0 / 20%);
}
ul {
  grid-column: 1 / -1;
  max-height: 25dvh;
  margin: 0;
  padding-inline-start: 1.25rem;
  overflow-y: auto;
  overflow-wrap: anywhere;
  list-style: disc;
}

@media print {
  .change-notice { display: none }
}
