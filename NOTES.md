# Notes

## Rules that must always hold
### Who may see and do what
- A **visitor** can only join, sign in and reset a password.
- Any **member** can write a document, and is its **author** for good.
- A document and its history are seen only by its author and the reviewers who are named on it now.
- A button that says "Save draft" never lets anyone else see the document.
- Any address that can join can be named. The document then reaches the account that signs in with
  that address, and no other.
- Only the author changes a document's title, paragraphs and reviewers, replies to objections, and
  accepts, reopens or deletes it. An author never reviews their own document.
- A **reviewer** approves a paragraph or objects to it, and can leave the review.
- **Staff** invite and disable members, and **admins** also give roles. Neither role opens anyone's
  documents.

### Reviewing
- A verdict is given only by a named reviewer, in their own name, on the current wording.
- An approval or an objection that's sent from a screen showing outdated wording is refused, and so
  is one from a screen that's older than the paragraph's latest move.
- An objection always has a comment.
- "Approve the N that are left" never withdraws an objection to a paragraph's present wording.
- Nobody can change or remove someone else's verdict, short of deleting the whole document.
- Editing or moving one paragraph leaves the approvals on the others intact.
- An approval never counts for words other than those that were approved.
- No approval that was given before a paragraph's latest move counts for it, even if it was moved
  back.
- A paragraph that was in the document when anyone gave a verdict is never deleted, short of
  deleting the whole document. It's struck out, and every reviewer has to approve its removal.
- Each paragraph of a document has an id of its own, which is never given again.
- Every paragraph that holds a document up is on a reviewer's list or the author's.
- A document is accepted only when every named reviewer has approved the current wording of every
  paragraph. It needs at least one reviewer, and one paragraph that isn't struck out.
- An accepted document can't be changed until its author reopens it.
- A document that was ever accepted, and its history, are never deleted.
- From when its first reviewer is named, every change to a document is recorded in its history,
  which is never rewritten. What a draft said before that is never shown. The history goes on if
  every reviewer has gone, and the page then doesn't call the draft private.
- The history says how many objections a dropped reviewer hadn't withdrawn, even to earlier wording.
  So does the question before a drop, which is refused if that number has changed since.
- While anyone who was dropped or who left has such objections, the top of the document names them,
  with each paragraph's present number and their comment, for everyone, at every stage and in print.

### Revising the whole text
- Only the author previews or sends a revision, and not while the document is accepted. Nobody else
  sees anything of it until it's sent.
- A revision makes exactly the changes that its preview showed, or none. The paragraphs that aren't
  struck out are then just those of the text that was sent, in its order.
- A paragraph that a revision doesn't rewrite, move, remove or restore keeps every verdict and reply.
- No revision keeps an approval that the same changes, made singly, would have cost. Two paragraphs
  never change order without one of them being reread.
- No approval survives a revision just because a tie between moves went its way.
- A private draft's revisions and notes are never shown.

### Taking back a revision
- Taking back gives exactly the clean text from just before the revision, or changes nothing.
- Only the author takes a revision back, and only the one that their page showed.
- A paragraph that the revision didn't change keeps every verdict and reply.

## Other rules that a user would notice
- A reviewer's list has each paragraph that they haven't judged, that has changed or been moved
  since they last judged it, or where the author has replied to their objection.
- While a reviewer has a document open, a notice says when a paragraph that they've never judged is
  added, rewritten, moved, removed or restored, though not when it's merely renumbered. It gives
  present numbers, and quotes a deleted paragraph, also as it read before any rewrite in the notice.
- That notice is in view on every tab, wherever they've scrolled, until they dismiss it or leave the
  page. A paragraph stays in it, and is kept up to date, even if it's changed back or they judge it.
  The question for "Approve the N that are left" repeats it, with only a quotation's opening words.
- Someone who judged a paragraph before it was moved sees it marked as moved, with the opening words
  of the nearest paragraph above it that isn't struck out, or word that it now comes first. If its
  words changed too, they also get the comparison.
- Paragraphs that are merely renumbered keep their verdicts, and a move to where a paragraph already
  is changes nothing. A heading is a paragraph like any other, so moving one sends people back to it
  alone.
- Restored words get a reviewer's last verdict back, unless the paragraph has been moved since.
- A removed paragraph is deleted outright if nobody has given a verdict anywhere in the document
  since it was added. The question says which will happen, and the removal is refused if that has
  changed since.
- The objections of someone who has gone don't hold up acceptance, but the document and the desk
  then speak only of the remaining reviewers' approval. Naming them again takes their notice away.
- The title is a label, and changing it needs no approval.
- In a document that was saved before moves were reread, the earlier moves send nobody back, and its
  paragraphs count as having been there from the start.
- The author's list on their desk has each paragraph with an unanswered objection to its current
  wording.
- A reviewer's comparison has a warning if invisible characters came or went, or if it has a control
  that sets the text's direction, since those can change how unmarked words read.
- "Approve the N that are left" takes in the reviewer's whole list, apart from each paragraph whose
  present wording they object to, moved or not. It's only offered for two or more.
- A reviewer can change their mind until the document is accepted. Their last verdict counts.
- A reply doesn't clear an objection. Only its reviewer's approval does. After their next verdict,
  the reply is only in the history.
- Reviewers are named by email address, in any case, and needn't have an account yet. The document
  is waiting when they join. The app doesn't mail them, so the author sends them the link.
- How an accent was typed doesn't matter in an address, but the accent does. A domain's `xn--`
  spelling is another address. A browser may have given an older account that spelling, so a failed
  sign-in suggests it, and that account is named by it too.
- A reviewer is shown by their address until they give a verdict on that document, so that naming an
  address doesn't reveal whether it has an account, or whose.
- An author can't name someone who has yet to give any verdict on 500 of that author's documents.
- The people suggested as reviewers come only from documents that the user wrote or has judged.
- A reviewer who is dropped and named again gets their verdicts back.
- A new document's button says "Start review" whenever the reviewers' field has anything but spaces
  in it, entered or not. An entered address that's being corrected counts until the field is left.
- Blank lines divide a new document's text into paragraphs. Space around a paragraph is dropped, and
  saving one unchanged sends nobody back to it.
- A paragraph that's struck out keeps its number, so that references to the later ones stay right.
- Deleting a document deletes its history too.
- A document has up to 200 paragraphs of 4,000 characters, counting any that are struck out, and up
  to 12 reviewers. A title has up to 120 characters, and a comment or a note up to 1,000.
- Anyone who can open a document can copy its clean text: the paragraphs that aren't struck out,
  unnumbered, with blank lines between.
- A revision's text is divided as a new document's is. The same words are then the same paragraph,
  even where they repeat or a saved paragraph has a blank line inside. Words that match only a
  struck paragraph restore it.
- Which of the other paragraphs replace missing ones is a guess, which the author can correct in the
  preview. The rest are added, or removed as a single paragraph would be.
- After a revision, a struck paragraph is directly after the nearest one above it that was neither
  moved nor deleted, or else comes first.
- As few unchanged paragraphs as possible count as moved by a revision, and then as few rewritten or
  restored ones. If several choices tie, every paragraph that any of them would move counts as moved,
  even one that keeps its number. So two neighbours that swap are both reread.
- A choice between identical paragraphs is a tie too, so if a revision moves one of two identical
  neighbours away, both are reread. A choice that would remove a paragraph in place of its twin
  doesn't count as moving it.
- The preview shows each change, and how many of the changed paragraphs would be on each reviewer's
  list. A text that changes nothing saves nothing, not even its note.
- Sending is refused if the result breaks a limit, if the paragraphs have changed since the editor
  took them up, or if a verdict has since turned a deletion into a striking out. If the reason is
  there already at the preview, that's refused. The author keeps what they typed, and their next
  preview is against the present document.
- A reviewer sees a revision's note above their list while that list has a paragraph which the
  revision changed and they haven't judged since, even if they were named later. The newest note
  comes first. Their desk has only the opening words of the newest four.
- The history has one entry for a revision, with its note and every change. A paragraph's own
  history has the note and that paragraph's change. The numbers there are those of the time.
- The author is offered the latest revision to take back, even one from before this could be done,
  until the paragraphs next change or the document is accepted. Reopening doesn't bring the offer
  back, and taking back ends it. A private draft's revision is never offered.
- The question says how many paragraphs will change. If that offer has ended by the time it's
  answered, the press is refused with the reason. A verdict meanwhile doesn't stop it.
- Taking back restores the paragraphs' words and order, and which are struck out. Reviewers then
  stand where they did before the revision, apart from three cases where a rule that must always
  hold comes first. The question warns of each.
  - A paragraph that the revision moved is reread once it has moved back.
  - If anyone has given a verdict since the revision, what it added is struck out and not deleted,
    and its removal needs approval. It's placed as it would be by a revision.
  - A reviewer who has judged one of its paragraphs since rereads that one, beside the wording that
    they judged.
- A paragraph that the revision deleted comes back with its history and its earlier notes. Taking
  back is refused if that makes over 200 paragraphs, counting those that are struck out.
- The note of a revision that was taken back is only in the history. That keeps the revision, and
  has one entry for taking it back, with every change. A paragraph's own history has its part.
- The lists on the desk and beside a document say "Paragraph 5" on a line above its words.
