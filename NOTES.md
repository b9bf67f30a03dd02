# Notes

## Open questions
The brief is silent on these. Each says what the app does today. The first five allow real harm, so
**the owner should answer them before a release.**

- **May the author drop a reviewer who objects?** Yes, since people leave. So an author can drop
  every objector and accept at once, even with only a second account of their own as reviewer. The
  question before a drop doesn't mention objections, even one that has just arrived. Only the
  history tells of it, and those who were dropped can't see that. The alternative is that the other
  reviewers have to agree, or that the accepted document says who was dropped while objecting.
- **Does moving a paragraph or changing the title need approval?** No, since approvals belong to a
  paragraph's wording. So after the last approval an author can retitle a proposal as binding, or
  change what "the above" or "paragraph 3" refers to, and accept. Only the history shows it. The
  alternative is that reviewers approve the title and the order too.
- **Does removing a paragraph need approval?** Only once anyone has judged it. It then stays in its
  place, struck out, and every reviewer has to approve its removal. Otherwise it's just deleted. So
  an author can still delete a clause that won the others their approvals, if nobody has judged that
  one yet, and accept. The alternative is to strike out any paragraph once the review has begun.
- **Is acceptance automatic, or final?** Neither. The author accepts the document once nothing holds
  it up, and can reopen it to amend it. The history keeps each text that was accepted. But they can
  reopen it and then delete it, which leaves its reviewers no record. The alternative is that a
  document that was ever accepted can't be deleted.
- **May anyone join, and how much may they save?** Anyone may, with no quota. So one account can
  fill the server's memory, and then nobody can save: 172 requests filled 512 MB. A stranger can
  also name someone again each time that they leave, and use more accounts to fill their desk. The
  alternative is to join by invitation (share/joining.stet), or a quota and a way to block someone.
- **Does an approval count again if the author restores the words?** Yes, if it's still that
  reviewer's last verdict on the paragraph. So does an objection.

## Rules that must always hold
### Who may see and do what
- A **visitor** can only join, sign in and reset a password.
- Any **member** can write a document, and is its **author** for good.
- A document and its history are seen only by its author and the reviewers who are named on it now.
- Only the author changes a document's title, paragraphs and reviewers, replies to objections, and
  accepts, reopens or deletes it. An author never reviews their own document.
- A **reviewer** approves a paragraph or objects to it, and can leave the review.
- **Staff** invite and disable members, and **admins** also give roles. Neither role opens anyone's
  documents.

### Reviewing
- A verdict is given only by a named reviewer, in their own name, on the current wording.
- An approval or an objection that's sent from a screen showing outdated wording is refused.
- An objection always has a comment.
- Nobody can change or remove someone else's verdict, short of deleting the whole document.
- Editing one paragraph leaves the approvals on the others intact.
- An approval never counts for words other than those that were approved.
- Each paragraph of a document has an id of its own, which is never given again.
- Every paragraph that holds a document up is on a reviewer's list or the author's.
- A document is accepted only when every named reviewer has approved the current wording of every
  paragraph. It needs at least one reviewer, and one paragraph that isn't struck out.
- An accepted document can't be changed or deleted until its author reopens it.
- From when its first reviewer is named, every change to a document is recorded in its history,
  which is never rewritten. What a draft said before that is never shown. The history goes on if
  every reviewer has gone, and the page then doesn't call the draft private.
- The history says how many objections a dropped reviewer hadn't withdrawn, even to earlier wording.

## Other rules that a user would notice
- A reviewer's list has each paragraph that they haven't judged, that has changed since they last
  judged it, or where the author has replied to their objection.
- The author's list on their desk has each paragraph with an unanswered objection to its current
  wording.
- A reviewer's comparison has a warning if invisible characters came or went, or if it has a control
  that sets the text's direction, since those can change how unmarked words read.
- A reviewer can change their mind until the document is accepted. Their last verdict counts.
- A reply doesn't clear an objection. Only its reviewer's approval does. After their next verdict,
  the reply is only in the history.
- Reviewers are named by email address, in any case, and needn't have an account yet. The document
  is waiting when they join. The app doesn't mail them, so the author sends them the link. An
  address with letters outside ASCII can join, but can't be named.
- A reviewer is shown by their address until they give a verdict on that document, so that naming an
  address doesn't reveal whether it has an account, or whose.
- An author can't name someone who has yet to give any verdict on 500 of that author's documents.
- The people suggested as reviewers come only from documents that the user wrote or has judged.
- A reviewer who is dropped and named again gets their verdicts back.
- Blank lines divide a new document's text into paragraphs. Space around a paragraph is dropped, and
  saving one unchanged sends nobody back to it.
- A paragraph that's struck out keeps its number, so that references to the later ones stay right.
- Deleting a document deletes its history too.
- A document has up to 200 paragraphs of 4,000 characters, counting any that are struck out, and up
  to 12 reviewers. A title has up to 120 characters, and a comment up to 1,000.
