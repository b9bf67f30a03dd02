# Notes

## Rules that must always hold
### Who may see and do what
- A **visitor** can only join, sign in and reset a password.
- Any **member** can write a document, and is its **author** for good. They never review it.
- Only the author changes a document's title, paragraphs and reviewers, previews, sends or takes
  back a revision, replies to objections, and accepts, reopens or deletes it.
- A **reviewer** approves a paragraph or objects to it with a comment, and can leave the review.
- **Staff** invite and disable members, and **admins** also give roles. Neither role opens anyone's
  documents.
- A document and its history are seen only by its author and the reviewers who are named on it now.
  Nobody but the author sees anything of a revision until it's sent.
- A button that says "Save draft" never lets anyone else see the document. A private draft's earlier
  words, revisions and notes are never shown.
- Any address that can join can be named. The document then reaches the account that signs in with
  that address, and no other.

### Verdicts
- A verdict is given only by a named reviewer, in their own name. It's refused if their screen
  showed outdated wording, or is older than the paragraph's latest move.
- An approval never counts for other words than those that were approved. Nor does it count once the
  paragraph has been moved, even if it was moved back.
- A paragraph keeps every verdict and reply through any edit, revision or taking back that doesn't
  change it, or only renumbers it. Each has an id of its own, which is never given again.
- Short of the whole document being deleted, nobody can change or remove someone else's verdict, or
  delete a paragraph that was there when anyone gave one. Such a paragraph is struck out, and every
  reviewer has to approve its removal.
- "Approve the N that are left" never withdraws an objection to a paragraph's present wording.
- Every paragraph that holds a document up is on a reviewer's list or the author's.

### Acceptance and the history
- A document is accepted only when every named reviewer has approved the current wording of every
  paragraph. It needs at least one reviewer, and one paragraph that isn't struck out.
- An accepted document can't be changed, nor a revision previewed, until its author reopens it. One
  that was ever accepted is never deleted, and nor is its history.
- From when its first reviewer is named, every change to a document is recorded in its history,
  which is never rewritten. That goes on if every reviewer has gone, and the page then doesn't call
  the draft private.
- The history says how many objections a dropped reviewer hadn't withdrawn, even to earlier wording.
  So does the question before a drop, which is refused if that number has changed since.
- While anyone who was dropped or who left has such objections, the top of the document names them,
  with each paragraph's present number and their comment, for everyone, at every stage and in print.

### Revising and taking back
- A revision makes exactly the changes that its preview showed, or none. The paragraphs that aren't
  struck out are then just those of the text that was sent, in its order.
- No revision keeps an approval that the same changes, made singly, would have cost, or that only
  survives because a tie between moves went its way. Two paragraphs never change order without one
  of them being reread.
- Only the revision that the author's page showed is taken back. That gives exactly the clean text
  from just before it, or changes nothing.

## Other rules that a user would notice
### Writing
- A document has up to 200 paragraphs of 4,000 characters, counting any that are struck out. A title
  has up to 120 characters, and a comment or a note up to 1,000.
- Blank lines divide a new or revised text into paragraphs. Space around a paragraph is dropped.
- Saving a paragraph unchanged, or moving it to where it is, does nothing. A revision that changes
  nothing isn't saved, and nor is its note.
- A new document's button says "Start review" whenever the reviewers' field has anything but spaces
  in it, entered or not. An entered address that's being corrected counts until the field is left.
- A removed paragraph is deleted outright if nobody has given a verdict anywhere in the document
  since it was added. The question says which will happen, and the removal is refused if that has
  changed since. One that's struck out keeps its number, and can't be rewritten until it's restored.
- The title is a label, and changing it needs no approval. A heading is a paragraph like any other.
- Anyone who can open a document can copy its clean text: the paragraphs that aren't struck out,
  unnumbered, with blank lines between.
- Deleting a document deletes its history too.

### Reviewers
- Reviewers are named by email address, and needn't have an account yet. The document is waiting
  when they join.
- An address's case doesn't matter, nor how an accent was typed, but the accent does. A domain's
  `xn--` spelling is another address. A browser may have given an older account that spelling, so a
  failed sign-in suggests it, and that account is named by it too.
- A reviewer is shown by their address until they give a verdict on that document, so that naming an
  address doesn't reveal whether it has an account, or whose.
- The people suggested as reviewers come only from documents that the user wrote or has judged.
- The objections of someone who has gone don't hold up acceptance, but the document and the desk
  then speak only of the remaining reviewers' approval. Naming them again brings back their
  verdicts, and takes their notice away.

### Reviewing
- A reviewer's list has each paragraph that they haven't judged, that has changed or been moved
  since they last judged it, or where the author has replied to their objection. The author's has
  each with an unanswered objection to its current wording. A list says "Paragraph 5" on a line
  above its words.
- A reviewer can change their mind until the document is accepted, and their last verdict counts.
  Restored words get that verdict back, unless the paragraph has been moved since.
- A reply doesn't clear an objection. Only its reviewer's approval does. After their next verdict,
  the reply is only in the history.
- "Approve the N that are left" takes in the reviewer's whole list, apart from each paragraph whose
  present wording they object to, moved or not. It's only offered for two or more.
- Someone who judged a paragraph before it was moved sees it marked as moved, with the opening words
  of the nearest paragraph above it that isn't struck out, or word that it now comes first. If its
  words changed too, they also get the comparison.
- In a document that was saved before moves were reread, the earlier moves send nobody back, and its
  paragraphs count as having been there from the start.
- A reviewer's comparison has a warning if invisible characters came or went, or if it has a control
  that sets the text's direction, since those can change how unmarked words read.
- The notice on an open document says when a paragraph that the reviewer has never judged is added,
  rewritten, moved, removed or restored, though not when it's merely renumbered. It gives present
  numbers, and quotes a deleted paragraph, also as it read before any rewrite in the notice.
- That notice is in view on every tab, wherever they've scrolled, until they dismiss it or leave the
  page. A paragraph stays in it, and is kept up to date, even if it's changed back or they judge it.
  The question for "Approve the N that are left" repeats it, with only a quotation's opening words.
- In the history, someone's consecutive approvals share an entry if they came less than 30 minutes
  before the last of them.

### Revising
- The same words are the same paragraph, even where they repeat or a saved paragraph has a blank
  line inside. Words that match only a struck paragraph restore it. Paragraphs that replace none are
  added, and missing ones are removed as a single one would be.
- A struck paragraph ends up directly after the nearest one above it that was neither moved nor
  deleted, or else comes first.
- As few unchanged paragraphs as possible count as moved, and then as few rewritten or restored
  ones. A paragraph in a tie counts as moved even if it keeps its number.
- A choice between identical paragraphs is a tie too, so if a revision moves one of two identical
  neighbours away, both are reread. A choice that would remove a paragraph in place of its twin
  doesn't count as moving it.
- The preview says how many of the changed paragraphs would be on each reviewer's list.
- Sending is refused if the result breaks a limit, if the paragraphs have changed since the editor
  took them up, or if a verdict has since turned a deletion into a striking out. If the reason is
  there already at the preview, that's refused. The author keeps what they typed, and their next
  preview is against the present document.
- A reviewer sees a revision's note above their list while that list has a paragraph which the
  revision changed and they haven't judged since, even if they were named later. The newest note
  comes first. Their desk has only the opening words of the newest four.
- The history has one entry for a revision, with its note and every change, and one for taking it
  back. A paragraph's own history has its part of each. The numbers there are those of the time.

### Taking back
- The author is offered the latest revision to take back, however old, until the paragraphs next
  change or the document is accepted. Reopening doesn't bring the offer back, and taking back ends
  it. A private draft's revision is never offered.
- The question says how many paragraphs will change. If that offer has ended by the time it's
  answered, the press is refused with the reason. A verdict meanwhile doesn't stop it.
- Taking back restores the paragraphs' words and order, and which are struck out. The revision's
  note is then only in the history. Reviewers stand where they did before the revision, apart from
  three cases where a rule that must always hold comes first. The question warns of each.
  - A paragraph that the revision moved is reread once it has moved back.
  - If anyone has given a verdict since the revision, what it added is struck out and not deleted,
    and its removal needs approval. It's placed as it would be by a revision.
  - A reviewer who has judged one of its paragraphs since rereads that one, beside the wording that
    they judged.
- A paragraph that the revision deleted comes back with its history and its earlier notes. Taking
  back is refused if that breaks the limit on paragraphs.
