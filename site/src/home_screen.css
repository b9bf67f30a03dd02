h1 { font-size: 2rem }
h2 { font-size: 1.0625rem }
section { border-top: 0; padding-top: 0 }
h3 { font: 700 1.25rem/1.3 var(--font-prose); overflow-wrap: anywhere }
.cards { display: grid; grid-template-columns: repeat(auto-fill, minmax(min(22rem, 100%), 1fr)); gap: 1rem }
.card { --gap: 0.75rem; display: flex; flex-direction: column }
.card .button { align-self: start; margin-top: auto }
.errand { display: grid; grid-template-columns: auto minmax(0, 1fr); gap: 0 0.5rem; align-items: center }
.errand :is(.excerpt, small) { grid-column: 2 }
