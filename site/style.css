@import "stet/look";

/* Blue ink on warm paper, which leaves green, amber and red free to say how a review stands. */
@palette { color: #2f4b9a; gray: warm }

:root {
  --font-prose: Charter, "Bitstream Charter", "Iowan Old Style", "Sitka Text", Cambria, Georgia, serif;
  --font-heading: var(--font-prose);
}

/* Each of these sets the color for a standing, which the elements inside it then use. */
.is-unread { --standing: light-dark(#9a958d, #7d786f) }
.is-changed, .is-moved, .is-moved_and_changed { --standing: light-dark(#b86a00, #e9a93d) }
.is-objected { --standing: light-dark(#c2372e, #f08379) }
.is-answered { --standing: light-dark(#7a4fbf, #b79af0) }
.is-approved { --standing: light-dark(#27804a, #63c48a) }
.standing-icon { display: inline-flex; flex: none; color: var(--standing) }

h1 { overflow-wrap: anywhere }
.paper { background: var(--card); border: 1px solid var(--border); border-radius: var(--radius); overflow: clip }
.paper > * + * { border-top: 1px solid var(--border) }
.between-paragraphs { padding: 0.75rem 1.5rem }
.wording { font: 1.0625rem/1.65 var(--font-prose); white-space: pre-wrap; overflow-wrap: anywhere }
.list-number { font: 600 0.8125rem/1.5 var(--font-sans) }
.excerpt { font: 0.9375rem/1.4 var(--font-prose); overflow: hidden; text-overflow: ellipsis; white-space: nowrap }
.struck { text-decoration: line-through }
.panel { --gap: 0.75rem; display: grid; flex: none; grid-template-columns: minmax(0, 1fr); gap: var(--gap) }
.panel > * { margin-block: 0 }
.panel h2 {
  font: 600 0.75rem/1.5 var(--font-sans);
  letter-spacing: 0.06em;
  text-transform: uppercase;
  color: var(--muted-foreground);
}
.comment { white-space: pre-wrap; overflow-wrap: anywhere }
.revision-note { padding: 0.5rem 0.75rem; border-inline-start: 3px solid var(--primary); background: var(--muted) }
.revision-note p { margin: 0 }
/* A control that gets the focus is scrolled clear of the notice. */
main:has(> .change-notice) .workspace :is(button, textarea) { scroll-margin-bottom: 45dvh }
.actions { --gap: 0.375rem; margin-inline-start: auto; justify-content: end }
.inline-form { flex: 1 1 100%; gap: 0.625rem }
.inline-form footer { margin: 0; padding: 0; border: 0 }
.hint { max-width: none; margin-top: 0.375rem; font-size: 0.8125rem; color: var(--muted-foreground) }
.picker { --gap: 0.375rem }
.short-form { max-width: 30rem }

.sign-in { width: 100%; max-width: 24rem; margin-inline: auto }
.sign-in h2 { font-size: 1.5rem }
.signed-out { visibility: hidden }
.sign-in-again { width: 26rem; border: 0; background: none; box-shadow: none }
.sign-in-again[open] { display: grid; gap: 1rem }
.sign-in-again > .row { order: -1 }
.sign-in-again::backdrop { background: var(--background) }
fieldset[name=code] { display: contents }
