.previewed { display: grid; grid-template-columns: minmax(0, 1fr); gap: 0.375rem; padding: 0.75rem 1.25rem }
.link { justify-self: start; font-size: 0.8125rem }
.to-read { margin: 0; padding: 0; list-style: none }
