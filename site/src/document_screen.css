h1 { font-size: 2rem }
.byline { margin-top: 0.375rem; overflow-wrap: anywhere }
.workspace { display: grid; grid-template-columns: minmax(0, 1fr); gap: 2rem; align-items: start }
aside { --gap: 1.75rem }

@media screen and (min-width: 60rem) {
  .workspace { grid-template-columns: minmax(0, 1fr) 19rem }
  aside { position: sticky; top: 4.5rem; max-height: calc(100dvh - 5rem); overflow-y: auto; padding: 0.5rem }
}

@media print {
  :is(header, .workspace) :global(:is([role=tablist], .actions, .between-paragraphs, .outstanding)) { display: none }
}
