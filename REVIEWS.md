# Reviews

## 2027-01-08, at 86f9c95 (after "Take back a revision")
**No bug was found.** Some things that the rules allow could hurt a user, and are listed below.

### What was tried
All of it was on the built server, by HTTP or in Chromium.
- About 57,000 random revisions and 31,000 takings back, with repeated paragraphs, blank lines
  inside paragraphs, corrections, and verdicts in between. Each was checked for its clean text and
  its counts, and a revision for the fewest moves. With no move and no verdict since, taking back
  always left every reviewer, note and reply as before.
- A stranger, a visitor and a reviewer calling the author's routes, repeated requests, odd cursors,
  corrections and addresses, and 150 races of two takings back, a verdict and an acceptance.
- Killing the server around sending and taking back, and upgrading data that cf64b79 had saved.
- 200 paragraphs of 4,000 characters, all rewritten: no screen took over about four seconds. A
  history of 19,000 events was paged through, restarted and deleted.
- Double clicks, reloading and Back in the editor, changes under an open form or a reviewer's
  screen, a phone's width, and printing.
- 200 overlapping paragraphs with blank lines inside, to strain the bounded search that README.md
  names. One move still showed as one change.

### For the owner to decide
Each was seen, and the worst is first. Ann is the author, and Bo and Cy are reviewers.

1. **Should an approval follow its words to another heading?** Bo has approved "Europe", "The limit
   is $50 a day.", "Asia" and "The limit is $60 a day." Ann revises the two figures in place, to $40
   and $50. Bo's list has paragraph 2, compared as $60 beside $40, and "Asia" as moved. Paragraph 4,
   Asia's new $50, counts as approved and is never on his list, and the document can be accepted.
   Ann can't correct that in the preview, and two single rewrites would have cost both approvals.
   Likewise, swapping "May fly business class." under "Employees" with "Must fly economy." under
   "Contractors" leaves business class approved for contractors. The rules allow both, since the
   same words are the same paragraph and a tie between moves may go either way.
2. **Should an objection come back with the words that it was about?** Cy objects to a $120 limit,
   and approves Ann's revision to $180. Ann takes that back and drops Cy, who counts as having no
   open objections. She accepts $120, with no notice of Cy's objection at the top. This follows from
   the third open question in NOTES.md.
3. **Should one verdict make a wrong draft permanent?** Bo has approved 100 paragraphs. Ann sends
   100 unrelated ones by mistake, and Bo objects to one with "Wrong draft?" Taking back leaves all
   100 struck out in the document for good. Bo has to approve each removal, and no paragraph can be
   added again, since that makes 200. If the document had 101 paragraphs that nobody had judged,
   taking back is refused. This is the second open question in NOTES.md.
4. **Should taking back a reordering cost rereading?** Reversing five approved paragraphs and taking
   that back at once leaves Bo four to reread, though the ticket says that a slip costs nobody any.
   This is the first open question in NOTES.md.
5. **Should a preview that's over the limit still let the author correct it?** In a judged document
   of 200 paragraphs, Ann changes the heading "Travel" to "Trips". The guess misses that, so the
   preview is refused with "That makes 201 paragraphs", and she never gets to say what it replaces.
   With that correction, the server previews one change. She can only make the edit singly.
6. **Should "Approve the 2 that are left" withdraw an objection?** Bo objects to a paragraph, and
   Ann moves it unchanged and adds another. That button then approves both, and its question doesn't
   mention his objection. Had the paragraph not moved, the button would have left it out.
7. **Should the history number paragraphs in one way?** Ann revises paragraph 3, Bo objects to it,
   and Ann adds one at the top. The history then has his objection to paragraph 4 directly above her
   rewrite of paragraph 3, with no sign that they're the same one.
8. **Should the editor survive a reload?** Before a preview it does. After one, it goes back to the
   saved text, and the author's draft is only quoted in a notice, to be copied back by hand.
9. **Are the memory limits in README.md acceptable?** On the largest document, the twentieth person
   to approve everything is refused, as it says. A new account also saved 600 such documents, about
   2 GB of text, with no refusal. The trial stopped there.
