.welcome {
  display: grid;
  align-content: center;
  align-items: center;
  gap: 2rem 4rem;
  max-width: 66rem;
  min-height: 100dvh;
  margin-inline: auto;
  padding: 1.5rem;
}
.name { display: flex; align-items: center; gap: 0.375rem; font: 700 1.375rem var(--font-prose); color: var(--primary-text) }
h1 { font-size: clamp(2rem, 4vw, 2.75rem); line-height: 1.1 }
.lead { font-size: 1.0625rem }

@media (min-width: 60rem) {
  .welcome { grid-template-columns: minmax(0, 1fr) 23rem }
}
