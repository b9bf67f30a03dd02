# Reviews

## 2027-01-08, at 436d3e8 (a second look, where the review below didn't)
**One bug was found,** in putting the app online. None was found in the running app.

### The bug: no release can be made with open joining turned off
- **Input.** In a fresh clone, follow "Putting it online" in README.md. Set `anyone_may_join` to
  false in share/joining.stet, and run `stet release --verify --target x86_64-linux-gnu`.
- **The right answer.** A release in out/, which only invited people can use. README.md tells anyone
  whose server strangers can reach to do just this, as the owner asked in the ticket at fd45d0d.
- **What happened.** It exited with 1, and said "The release wasn't built" and "FAILED at
  src/acceptance.tests:17: 18 failed, 9 passed, 6 cut short, with 26 modules not tested". Plain
  `stet test` fails too. Both stop early, so more tests may fail than they list.
- With joining left on, the same command makes a release, so the documented steps give only the
  server that README.md warns against. With it off and `--no-tests`, the built server refused
  joining, and invited people took a document through to acceptance.

### What was tried
Apart from the releases, all of it was on the built server, by HTTP or in Chromium.
- Accounts: repeating, withdrawing and disabling invitations, joining at an invited address, staff
  acting on an admin, changing ADMIN_EMAIL, and 13 ways of miswriting a reviewer's address.
- Sessions: Back after signing out, being disabled or having the password changed while typing,
  someone else signing in at that screen, and a request from another origin.
- A mail relay that refuses, defers, hangs, is down or lacks SMTPUTF8, and a kill with mail waiting.
  No bad mail held up a good one, and the waiting ones were sent after the restart.
- Each data file cut short, altered or missing, a linked data folder, and two servers on one folder.
  A journal that was cut in half started without the lost changes, and the log said that it was cut.
- 15 odd texts, such as control characters, markup and byte order marks, each entered, approved,
  saved unchanged and accepted through the page. In 1,828 random comparisons, as they were drawn,
  each side had exactly its own wording.
- Reordering by mouse and keyboard, conflicting rewrites, changing tabs while typing, a slow link,
  going offline, and eight tabs through a restart.
- Twelve reviewers giving 2,400 single verdicts at once, and then a kill. None was lost or refused,
  and the slowest took 0.4 seconds. A desk of 500 documents, and the limit there.

`stet deploy docker`, its out/backup and the verifying step of `--verify` weren't tried, since they
need tools that this toolchain lacks. What README.md calls proved wasn't checked again.

### For the owner to decide
Each was seen, and the worst is first. The nine in the review below still stand.

1. **Should a reviewer be told what changed while they were reading?** Nothing marks a change to a
   paragraph that they haven't judged yet, so someone who reads it all before approving can miss it.
   - Bo opens a document with "Managers may fly business class." and "That applies only to flights
     of over ten hours." Before any verdict, Ann removes the second, which is deleted outright. It
     vanishes from his screen with no notice, his approvals of the others are taken, and she accepts.
   - Bo has scrolled past $120 in paragraph 1 of 21 when Ann revises it to $180. "Approve the 21
     that are left" is stopped, but doesn't say which paragraph changed. If he first changes from
     "To read" to "Whole document", it isn't stopped at all, and $180 is approved.
2. **Should "Save draft" ever start a review?** On a new document, Ann types Bo's address and doesn't
   press Enter. The button still says "Save draft", but pressing it names Bo, and the document is on
   his desk at once. Its history has then begun, so it can't be made private again.
3. **What should become of a disabled person's documents?** If Ann is disabled, her reviewers are
   still told "Ann can now accept it", and nobody can take the document over. If Bo is, Ann sees
   only "Not yet read by" him, with no sign that he can't sign in.

## 2027-01-08, at 86f9c95 (after "Take back a revision")
**No bug was found.** Some things that the rules allow could hurt a user, and are listed below.

### What was tried
All of it was on the built server, by HTTP or in Chromium.
- About 57,000 random revisions and 31,000 takings back, with repeated paragraphs, blank lines
  inside paragraphs, corrections, and verdicts in between. Each was checked for its clean text and
  its counts, and a revision for the fewest moves. With no move and no verdict since, taking back
  always left every reviewer, note and reply as before.
- A stranger, a visitor and a reviewer calling the author's routes, repeated requests, odd cursors,
  corrections and addresses, and 150 races of two takings back, a verdict and an acceptance.
- Killing the server around sending and taking back, and upgrading data that cf64b79 had saved.
- 200 paragraphs of 4,000 characters, all rewritten: no screen took over about four seconds. A
  history of 19,000 events was paged through, restarted and deleted.
- Double clicks, reloading and Back in the editor, changes under an open form or a reviewer's
  screen, a phone's width, and printing.
- 200 overlapping paragraphs with blank lines inside, to strain the bounded search that README.md
  names. One move still showed as one change.

### For the owner to decide
Each was seen, and the worst is first. Ann is the author, and Bo and Cy are reviewers.

1. **Should an approval follow its words to another heading?** Bo has approved "Europe", "The limit
   is $50 a day.", "Asia" and "The limit is $60 a day." Ann revises the two figures in place, to $40
   and $50. Bo's list has paragraph 2, compared as $60 beside $40, and "Asia" as moved. Paragraph 4,
   Asia's new $50, counts as approved and is never on his list, and the document can be accepted.
   Ann can't correct that in the preview, and two single rewrites would have cost both approvals.
   Likewise, swapping "May fly business class." under "Employees" with "Must fly economy." under
   "Contractors" leaves business class approved for contractors. The rules allow both, since the
   same words are the same paragraph and a tie between moves may go either way.
2. **Should an objection come back with the words that it was about?** Cy objects to a $120 limit,
   and approves Ann's revision to $180. Ann takes that back and drops Cy, who counts as having no
   open objections. She accepts $120, with no notice of Cy's objection at the top. This follows from
   the third open question in NOTES.md.
3. **Should one verdict make a wrong draft permanent?** Bo has approved 100 paragraphs. Ann sends
   100 unrelated ones by mistake, and Bo objects to one with "Wrong draft?" Taking back leaves all
   100 struck out in the document for good. Bo has to approve each removal, and no paragraph can be
   added again, since that makes 200. If the document had 101 paragraphs that nobody had judged,
   taking back is refused. This is the second open question in NOTES.md.
4. **Should taking back a reordering cost rereading?** Reversing five approved paragraphs and taking
   that back at once leaves Bo four to reread, though the ticket says that a slip costs nobody any.
   This is the first open question in NOTES.md.
5. **Should a preview that's over the limit still let the author correct it?** In a judged document
   of 200 paragraphs, Ann changes the heading "Travel" to "Trips". The guess misses that, so the
   preview is refused with "That makes 201 paragraphs", and she never gets to say what it replaces.
   With that correction, the server previews one change. She can only make the edit singly.
6. **Should "Approve the 2 that are left" withdraw an objection?** Bo objects to a paragraph, and
   Ann moves it unchanged and adds another. That button then approves both, and its question doesn't
   mention his objection. Had the paragraph not moved, the button would have left it out.
7. **Should the history number paragraphs in one way?** Ann revises paragraph 3, Bo objects to it,
   and Ann adds one at the top. The history then has his objection to paragraph 4 directly above her
   rewrite of paragraph 3, with no sign that they're the same one.
8. **Should the editor survive a reload?** Before a preview it does. After one, it goes back to the
   saved text, and the author's draft is only quoted in a notice, to be copied back by hand.
9. **Are the memory limits in README.md acceptable?** On the largest document, the twentieth person
   to approve everything is refused, as it says. A new account also saved 600 such documents, about
   2 GB of text, with no refusal. The trial stopped there.
