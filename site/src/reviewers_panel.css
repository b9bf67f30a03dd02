.reviewer { display: flex; flex-wrap: wrap; align-items: center; gap: 0.5rem; padding-bottom: 0.375rem }
.who { display: grid; flex: 1 1 0; min-width: 0; line-height: 1.3 }
.who > * { overflow-wrap: anywhere }
.who strong { font-weight: 550 }
.panel > button { justify-self: start }
small { color: var(--muted-foreground) }

/* The strip has a segment for each paragraph. */
.strip { display: flex; flex-basis: 100%; gap: 2px; height: 0.375rem; print-color-adjust: exact }
.strip.dense { gap: 0 }
.strip span { flex: 1; border-radius: 2px; background: var(--standing) }
.strip .is-unread { opacity: 0.35 }

@media print {
  button { display: none }
}
