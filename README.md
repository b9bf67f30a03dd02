# Reread

Document review where approvals belong to paragraphs. An author enters a policy or a proposal and names its reviewers, who approve each paragraph or object with a comment. When the author rewrites one, reviewers go back to that one alone, and see the wording that they last judged beside the new. They also reread a paragraph that's moved, and approve the removal of one that they may have relied on. The author can also revise the whole text at once, with a preview and a note that says why, and take the latest revision back. The objections of a reviewer who has gone stay at the top of the document. Each person's desk lists what's waiting for them, and the author sees which paragraphs hold up acceptance, and because of whom.

    stet run --watch    # serves it at http://127.0.0.1:8081, and prints the codes that it would mail
    stet test           # runs the tests; --scripts also tries the built server
    stet prove          # proves the claims

It starts with no settings, and these commands need Node 22.15 or later. Anyone can join by confirming their email address, unless you turn that off in share/joining.stet. Reviewers aren't mailed, so send them the document's link. NOTES.md has the rules.

While a reviewer has a document open, a notice tells them of changes to the paragraphs that they haven't judged yet. **Changes that are made while the page is closed get no notice,** and a reload clears it.

## How a revision's rewrites are guessed
Once the paragraphs with the same words have been matched, a new paragraph replaces a missing one if at least half of all the words in the two are shared. The most alike are paired first. A word is a run of letters or digits, in any case, and counts as often as it's in both.

The rule knows nothing of meaning or of word order. So it misses a thorough rewrite, or a new one-word heading, and may pair two different clauses with the same boilerplate. In a script with no spaces, a whole phrase is one word. If a paragraph is split, or one with a blank line inside is changed, only one part can replace it. The author corrects a wrong guess in the preview.

## What a revision counts as moved
The text can't settle what moved, so the app finds the fewest moves. If several choices tie, every paragraph that any of them would move counts as moved, and two neighbours that swap are both reread.

**Several paragraphs that pass a heading together may still send people back to the heading alone,** since moving the heading is then the fewest moves. An approval follows its words, and not their number or their heading.

Three searches are bounded: for paragraphs that have a blank line inside (src/dividing.stet), for which of several identical paragraphs was the one rewritten or restored, and for the ties that those make (both in src/matching.stet). If very many such paragraphs overlap and are reordered, the preview may show more changes than were needed. That only adds rereading.

## What's proved
The proofs are about the server. They take the store's own code on trust, including that a refused call saves nothing, and trust sign-in to say who is calling. They say nothing of a call that panics, or of how long one takes. Revising and taking back rest partly on checks that each call makes of its own result, which the next section lists.

### Of every change
These hold for every mutation, including any that's added later, and are checked on each save as well (src/state.stet and src/rules.stet).
- A document is accepted only when it has a reviewer, and every named reviewer has approved the current wording of every paragraph. It can't then be changed until it's reopened.
- A document that was ever accepted is never deleted.
- A verdict is saved only for a named reviewer, in their own name, on the paragraph's current wording and after its latest move. A move that has been counted is never forgotten.
- Nobody changes or removes someone else's verdict, or deletes a paragraph that was there when anyone gave a verdict, short of the author deleting the whole document.
- No two paragraphs of a document share an id, and no id is given again. So none gets another's verdicts.
- Only the author edits a document, apart from a reviewer judging or leaving it. The author never changes, and is never made a reviewer.
- A history begins when the first reviewer is named, and no sooner. From then on each change adds to its end, with the true person and time. Nothing in it is changed or removed while the document exists.

What an entry says was done is proved only for the first acceptance, and for the changes that a revision or a taking back lists. The rest is only tested, such as a later acceptance, the text that was accepted, or a drop's count of objections.

### Of each feature
These are proved of today's queries and mutations, from what's sent to what's saved or returned. One that's added later needs claims of its own.

**Verdicts** (src/verdicts.stet)
- An approval or an objection is refused if the wording that it was sent with is outdated, or if the paragraph has been moved since. A batch of approvals is refused if any one of them would be, or if it repeats a paragraph.
- Until the document is accepted, a reviewer's verdict from an up-to-date screen is taken, and saved as it was given.

**Single edits** (src/paragraphs.stet)
- Adding, rewriting, moving, removing or restoring a paragraph leaves the words and verdicts of every other one as they were.
- A new paragraph has no verdicts. An approval doesn't count for different words, or after its paragraph has been moved.
- A removal deletes or strikes out just as the page said that it would, or is refused.
- Only tested: that a valid edit is taken, the order that it leaves, and that a paragraph added since the last verdict can be deleted outright.

**Revisions** (src/revisions.stet and src/redraft.stet)
- Only the author previews or sends a revision, and not while the document is accepted.
- A preview lists just the paragraphs that would be new, different or gone, with their true words and numbers. Sending makes exactly those changes, or is refused.
- No verdict or reply is touched, so everyone stands where they did on a paragraph that the preview doesn't list. No approval counts for a paragraph that it lists as new or moved, or for different words.
- A private draft keeps no note.
- Only tested: that a valid revision is taken, which new paragraph is matched to which old one, which ones count as moved, including in a tie, where struck ones go, and how many each reviewer is said to get.

**Taking back** (src/taking_back.stet and src/undoing.stet)
- Only the author takes a revision back, and only the one that their page named. It's refused if the paragraphs have changed since, or while the document is accepted.
- The earlier paragraphs are worked out rightly from the history. Each call then checks that it has given back their clean text.
- No verdict or reply is touched, and each paragraph that the revision neither moved nor deleted is just as it was before the revision. The history gains one entry.
- Only tested: that it's still refused once an accepted document is reopened, that the offer is shown and taken when it should be, the question's counts, which notes then show, what becomes of a paragraph that the revision added if there has been a verdict since, and the history of one that's brought back.

**Accepting and deleting** (src/acceptance.stet)
- If every reviewer has approved everything, the author's acceptance from an up-to-date screen succeeds. Accepting and reopening change nothing else in the document.
- An author can delete a document that was never accepted, which deletes its history.

**Reviewers, titles and replies** (src/reviewers.stet, src/documents.stet and src/verdicts.stet)
- Naming a reviewer, renaming and replying take nobody off the review, and change no paragraph or verdict. Dropping or leaving takes off just that person.
- A drop counts every objection that the reviewer hadn't withdrawn, and is refused if the page sent another number.
- Only people from a document that the user wrote or judged are suggested as reviewers.
- Only tested: that all of those people are suggested.

**A document's page** (src/overview.stet)
- The author and the reviewers are sent the current wording, where each reviewer stands, and just which paragraphs lack an approval.
- The notice about reviewers who have gone has just the objections that they hadn't withdrawn, each with its comment and its paragraph's present number.
- A reviewer is sent the wording that they last judged. They're sent a revision's note just while their list has one of its paragraphs that they haven't judged since. The newest note comes first.
- The rule for "Approve the N that are left" picks just the paragraphs where the reviewer has neither an approval that counts nor an objection to the present wording. That the button sends those is only tested.
- A draft is marked private only while it has no reviewers and no history.
- Only tested: the number, the comments and the replies beside each paragraph, that a note is saved with the right paragraphs, and that a verdict is saved as coming after the right notes.

**The desk** (src/home.stet)
- A person's desk has all of their documents, and no others.
- A paragraph that lacks a reviewer's approval is on that reviewer's list. But while their objection to its current words is unanswered, it's on the author's instead. Nothing else is listed, and whatever holds a document up is on someone's list.
- The desk is sent each list's exact length, its first four paragraphs, and up to four notes. Each excerpt has at most 600 bytes.
- Only tested: that the desk's query is never refused, what the excerpts and labels say, and its other counts.

**Privacy** (src/access.stet and src/privacy.stet)
- A document or its history is opened only for its author or a current reviewer. No other query code can look inside those rows.
- Anyone else gets the same refusal, whatever the document says and whether or not it exists. That's proved of the three queries that take a document's id, and of the checks that the mutations call.
- Any query can search the indexes. The history's reveals only which entries are acceptances. The documents' are written to reveal only who is on a document and who hasn't started on it, but that isn't proved.
- Only tested: that each mutation calls its check first.

## What's only checked as it runs
- An account's address never changes, and only staff can set someone else's name.
- An author can't leave more than 500 documents waiting for one person's first verdict.
- After a revision, the paragraphs that aren't struck out are just those that its text was divided into, in order. No two paragraphs have changed order without one counting as moved, and none that may be relied on has gone. The searches aren't proved, so each call checks their answer for these and for sound ids. It's proved that no revision is saved without passing.
- Taking back puts the earlier paragraphs together with any added ones that have to stay. Each call checks the result in the same way, and that its clean text is that of the earlier paragraphs. Finding those from the history is proved.
- An objection has a comment, and titles, paragraphs, notes and comments are within their limits. Their types refuse any other text.

## What's only tested
- Everything that the page shows and sends, including the comparison, what a moved paragraph follows, the questions before a removal or a drop, the reading list beside a document, the notice of changes under a reviewer, that "Save draft" names nobody, the editor's refusal of a preview once the paragraphs have changed, and that a press carries the wording on the screen.
- Accounts, that each is tied to its own email address, and that naming an address in any spelling reaches just the account that signs in with it (src/addresses.tests).
- That rows from earlier releases keep their verdicts, stage and author when they're upgraded.
- Races, lost replies, crashes and restarts, and strangers calling each route. Each of the seven race tests tries about ten orders.
- That no reply gives away a draft's earlier words, what's written after a reviewer is dropped, or whether a named address has an account (src/access.tests).
- The limits of 200 paragraphs and 12 reviewers, and how a text is divided into paragraphs.
- That a new document, a title or a reply is saved as it was sent, and that the addresses which were typed are the ones named.

src/model.tests also plays random reviews, with every kind of change short of deleting the document, from fresh and stale screens and from the wrong people. After each step it compares everyone's document, desk, suggestions and history with a plain version (src/plain_review.tests). For a revision, that takes the preview's word for which paragraph is which. To take one back, it keeps a copy of the earlier paragraphs, where the server works them out from the history. Both it and src/matching.tests compare a revision's moves with trying every choice, including every way of telling repeated words apart (src/plain_moves.tests). src/notice_model.tests makes random changes under an open page, and compares its notice with the history.

## The code
Start at src/document.stet, which has the data, and src/rules.stet. src/access.stet says who may see and do what, and the files beside it export what the screens in site/src/ call. share/ has what both sides use. Run `stet accept` after changing a saved type.

A document is saved whole at each change, and each verdict has a copy of its wording. That suits policies and proposals. At the very limits (test/largest_document.py), an approval took under a second, and the server 300 MB. Previewing or sending a change to every paragraph took under a second too, or under three with Chromium's drawing, and taking it back about a second. A contrived document, of 200 paragraphs that each repeat one line over 1,000 times, took five. If anything has moved, looking for ties adds a tenth of a second, or up to three if the 200 paragraphs are a shuffle of two or three that are nearly alike. Each revision, and taking one back, adds the old and new words of what it changed to the history, which is in memory too. Dropped reviewers' verdicts stay too, so at those limits the twentieth person to approve everything is refused for lack of memory.

The page uses Stet's look, data table, sortable list, diff view, MultiSelect, dialogs, menus, tabs, toasts and tooltips. Four parts were left:
- The notice of changes is the look's alert. A toast would cover a phone's navigation, and if it quoted a long paragraph, the buttons of the question that repeats it.
- The side-by-side comparison draws extra/prose_diff's pieces itself, since extra/diff_view shows prose in one column only. The history uses extra/diff_view for single edits.
- The question before taking back a revision is an `AlertDialog`, since `dialog.confirm` would withdraw it when the offer ends, without saying why.
- There are no keyboard shortcuts, so that a stray key can't approve anything.

## Putting it online
Stet's pages are experimental, and `stet doc KNOWN.pages` lists their known bugs.

**If strangers can reach it, turn open joining off,** by setting `anyone_may_join` to false in share/joining.stet. Staff then invite each person, and so do the tests, which all still run. slow/closed_release.py makes such a release and tries it. It's made for one organisation, so accounts have no quota. One stranger could fill the server's memory in a few hundred requests, after which nobody could save, or use many accounts to fill someone's desk.

Take a backup before you deploy a new release, since an earlier one may not start on data that it has upgraded.

For a hosting service, run `stet release --verify --target x86_64-linux-gnu` and then `stet deploy docker`, which adds a Dockerfile and out/backup. Ship everything in out/, and give it these settings. `stet doc DEPLOY BACKUPS` has the rest.
- HOST=0.0.0.0 serves other machines, and PORT is 8080 by default. HOSTS lists the names that people call it by, separated by commas, such as notes.example.com or a router's nas.lan or nas.fritz.box. The server refuses any other, apart from an address or a local name such as localhost.
- STET_BEHIND_PROXY=https says that a proxy in front of it handles TLS. With no proxy, as on a local network, set it to `none`. Passwords and cookies then travel unencrypted.
- DATA is the folder that it saves in, which has to be on a disk that lasts. After the first start, set DATA_THERE=1, so that it won't start empty if that disk is missing. Back it up with `out/backup --from FOLDER --to NEW_FOLDER`, and never with cp.
- ADMIN_EMAIL and ADMIN_PASSWORD add an admin. Use an address that's yours, since its mail can reset the password. Admins give roles, and can demote or disable each other. If no admin can sign in, a new address adds another.
- SMTP is the mail relay's HOST:PORT, and SMTP_LOGIN is user:password@HOST if it needs a login. For addresses beyond ASCII, the relay has to offer SMTPUTF8. MAIL_FROM is the sender's address, and SITE_URL is where a mail's links lead.
