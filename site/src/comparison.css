.comparison { display: grid; grid-template-columns: repeat(auto-fit, minmax(min(15rem, 100%), 1fr)); gap: 0.75rem }
figure { margin: 0; padding: 0.75rem 1rem; border: 1px solid var(--border); border-radius: var(--radius) }
.before { background: var(--muted); border-color: transparent }
figcaption {
  margin: 0 0 0.375rem;
  font-size: 0.6875rem;
  font-weight: 600;
  letter-spacing: 0.06em;
  text-transform: uppercase;
  color: var(--muted-foreground);
}
ins, del { border-radius: 2px; text-underline-offset: 0.2em }
ins { background: light-dark(#d5f2dd, #17452a); color: light-dark(#12522b, #b9f0cc) }
del { background: light-dark(#fbdcd8, #57231f); color: light-dark(#8c2119, #fbc9c3) }
