# Reread

Reread is a web app for getting a policy or a proposal approved without making everyone read it again after each edit. An author enters a document and names its reviewers, who approve each paragraph or object to it. When the author changes a paragraph, they're sent back to that one alone. The document can be accepted once every reviewer has approved the current wording of every paragraph.

## Try a review
You need Stet, and Node 22.15 or later. Run this in the project's folder, and leave it running:

    stet run --watch

It needs no settings, saves in data/, and prints any mail in the terminal.

1. Open http://127.0.0.1:8081 and press **Create an account**. Enter `ann@example.com`, the name `Ann` and the password `a-password`, and press **Join**. Enter the code that the terminal prints under "Your code to join", and press **Join** again.
2. In a private window, do the same for `bo@example.com`, with the name `Bo`.
3. As Ann, press **New document**. Enter the title `Travel`, the reviewer `bo@example.com` and this text, and press **Start review**.

   ```
   Go by train where you can.

   Hotels may cost up to $120 a night.

   Submit claims within 30 days.
   ```

4. The document appears on Bo's desk. As Bo, press **Read 3 paragraphs**, **Approve the 3 that are left** and **Approve them**. Then go back to **Your desk**.
5. Ann could accept it now. Instead, press **Rewrite** on paragraph 2, change $120 to $180, and press **Save wording**. Her page says "2 of 3 paragraphs approved by everyone".
6. As Bo, press **Read 1 of 3 paragraphs**. He's shown only paragraph 2, with the $120 that he approved beside the new $180. Press **Approve**.
7. As Ann, press **Accept document**.

An author can also add, move and remove paragraphs, or revise the whole text at once and take that revision back. Reviewers aren't mailed, so in real use the author sends them the document's link. NOTES.md has the detailed rules.

## Limits to know about
**Changes that are made while the page is closed get no notice.** While a reviewer has a document open, a notice tells them of changes to the paragraphs that they haven't judged yet. A reload clears it.

**A revision's rewrites are guessed.** Once the paragraphs with the same words have been matched, a new paragraph replaces a missing one if at least half of all the words in the two are shared. The most alike are paired first. A word is a run of letters or digits, in any case, and counts as often as it's in both.

That rule knows nothing of meaning or of word order. So it misses a thorough rewrite or a new one-word heading, and may pair two clauses with the same boilerplate. In a script with no spaces, a whole phrase is one word. If a paragraph is split, or one with a blank line inside is changed, only one part can replace it. The author corrects a wrong guess in the preview.

**Several paragraphs that pass a heading together may send people back to the heading alone.** The text can't settle what a revision moved, so the app finds the fewest moves, and that may be to move the heading. An approval follows its words, and not their number or their heading. If several choices tie, every paragraph that any of them would move is reread, so two neighbours that swap both are.

**The searches in a revision are bounded.** If very many identical paragraphs, or ones with a blank line inside, overlap and are reordered, the preview may show more changes than were needed. That only adds rereading.

**It's sized for policies and proposals.** Everything is in memory, and a document is saved whole at each change. With the largest that's allowed (test/largest_document.py), the server takes 300 MB, and an approval, a revision or taking one back takes up to about a second. Chromium takes up to three to draw its preview, and a contrived text can take five. Each verdict keeps a copy of its wording, even once its reviewer is dropped, so at that size the twentieth person to approve everything is refused for lack of memory.

## How far it can be trusted
`stet prove` proves the claims, and `stet test --scripts` runs the tests and tries the built server.

### What is proved
The proofs are about the server. They trust the store's own code, including that a refused call saves nothing, and trust sign-in to say who is calling. They say nothing of a call that panics, or of how long one takes.

These hold for **every change**, even one by code that's added later, and are checked on each save as well (src/state.stet).
- A document is accepted only when it has a reviewer, and every reviewer has approved the current wording of every paragraph. It can't then be changed until it's reopened, and is never deleted.
- A verdict is saved only for a named reviewer, in their own name, on a paragraph's current wording and after its latest move. A counted move is never forgotten, and a paragraph's id is never shared or given again, so none gets another's verdicts.
- Unless the author deletes the whole document, nobody changes someone else's verdict, or deletes a paragraph that was there when anyone gave one.
- Only the author edits a document, apart from a reviewer judging or leaving it. The author never changes, and is never a reviewer.
- The history begins when the first reviewer is named, and no sooner. Each change then adds to its end, with the true person and time, and nothing in it is changed while the document exists.

These are proved of **today's calls**, so a new one needs claims of its own. Revising and taking back also rest on the checks in the next section.
- **Verdicts.** Until acceptance, a reviewer's verdict from an up-to-date screen is saved as it was given. It's refused if the wording has changed or the paragraph has moved, and so is a whole batch that includes it (src/verdicts.stet).
- **Single edits.** Editing one paragraph leaves the words and verdicts of every other as they were. An approval never counts for a new paragraph, for different words or after a move (src/paragraphs.stet).
- **Revisions.** A preview lists just what would change, and sending makes exactly those changes or is refused. No verdict or reply is touched (src/revisions.stet).
- **Taking back.** The earlier paragraphs are worked out rightly from the history, and each that the revision neither moved nor deleted is just as it was before it. No verdict or reply is touched (src/taking_back.stet).
- **Accepting.** Once everyone has approved everything, the author's acceptance from an up-to-date screen succeeds, and changes nothing else in the document (src/acceptance.stet).
- **Reviewers.** Naming one changes no paragraph or verdict. Dropping one takes off just that person, and counts every objection that they hadn't withdrawn (src/reviewers.stet).
- **A document's page** is sent the current wording, where each reviewer stands, the wording that the reader last judged, and the open objections of anyone who has gone (src/overview.stet).
- **A desk** has all of a person's documents and no others, and whatever holds a document up is on someone's list (src/home.stet).
- **Privacy.** A document or its history is opened only for its author or a current reviewer, and no other query can look inside those rows. Anyone else who asks for it gets the same refusal, whether or not it exists (src/access.stet and src/privacy.stet).

Those files claim smaller things too, at the top of each function.

### What is checked as it runs
- The searches behind a revision aren't proved, so each call checks their answer. The paragraphs that aren't struck out have to be just those that the text was divided into, in order, with sound ids. No two may change order without one counting as moved, and none that may be relied on may go. It's proved that nothing is saved without passing.
- Taking back checks its result in the same way, and that its clean text is that of the earlier paragraphs.
- An account's address never changes, and only staff can set someone else's name.
- An author can't leave more than 500 documents waiting for one person's first verdict.
- An objection has a comment, and titles, paragraphs, notes and comments are within their limits.

### What is only tested
Whatever has no claim is only tested, and these matter most.
- Nothing that **the page** shows or sends is proved, including that a press carries the wording on the screen.
- Nor are **accounts**, or that an address in any spelling reaches just the account that signs in with it.
- Only tests show that **a valid edit, revision or taking back** goes through, and that a new document, a title, a reply or an address is saved as it was sent. So it is with the order that a single edit leaves, and the limits of 200 paragraphs and 12 reviewers.
- In **a revision**, only tests check how the text is divided, which new paragraph is which old one, which count as moved, and where struck ones go. The same goes for when taking it back is offered, and what then becomes of a paragraph that it added.
- What **a history's entry** says was done is proved only for the first acceptance, and for the changes that a revision or a taking back lists.
- For **privacy**, only tests show that each mutation checks its caller first, and that no reply gives away a draft's earlier words, what's written after a reviewer is dropped, or whether an address has an account. Any query can search the indexes. The history's is proved to reveal only which entries are acceptances, but the documents' have no such proof.
- **Races, lost replies, crashes, restarts and upgrades** of older data are only tested. Each of the seven race tests tries just ten or twenty orders.

Some of those tests play random reviews, and compare the app with a slow, plain version of it (src/model.tests), with trying every choice of moves (src/matching.tests), or with the history (src/notice_model.tests). The plain version takes a preview's word for which paragraph is which.

## The code
The server is in src/, the page is in site/src/, and share/ has what both use.
- Start at src/document.stet, which has the data. src/state.stet has what's saved, and holds every change to src/rules.stet and src/history_rules.stet.
- src/access.stet says who may see and do what. src/routes.stet lists the files that export what the page calls.
- A revision goes from src/revisions.stet to src/redraft.stet, which uses src/dividing.stet and src/matching.stet. Taking one back goes from src/taking_back.stet to src/undoing.stet. The two share src/differences.stet and src/striking.stet.
- The tests get their people from src/team.tests, their documents from src/travel_policy.tests and src/samples.tests, and read the page with src/screens.tests.

The page uses Stet's look, data table, sortable list, diff view, MultiSelect, dialogs, menus, tabs, toasts and tooltips. Four parts were left:
- The notice of changes is the look's alert. A toast would cover a phone's navigation, and if it quoted a long paragraph, the buttons of the question that repeats it.
- The side-by-side comparison draws extra/prose_diff's pieces itself, since extra/diff_view shows prose in one column only. The history uses extra/diff_view for single edits.
- The question before taking back a revision is an `AlertDialog`, since `dialog.confirm` would withdraw it when the offer ends, without saying why.
- There are no keyboard shortcuts, so that a stray key can't approve anything.

## Putting it online
Stet's pages are experimental, and have been tried mostly in Chromium.

**If strangers can reach it, turn open joining off,** by setting `anyone_may_join` to false in share/joining.stet. Staff then invite each person, and so do the tests, which all still run. slow/closed_release.py makes such a release and tries it. It's made for one organisation, so accounts have no quota. One stranger could fill the server's memory in a few hundred requests, after which nobody could save, or use many accounts to fill someone's desk.

Take a backup before you deploy a new release, since an earlier one may not start on data that it has upgraded.

For a hosting service, run `stet release --verify --target x86_64-linux-gnu` and then `stet deploy docker`, which adds a Dockerfile and out/backup. Ship everything in out/, and give it these settings. The rest is in the guides DEPLOY and BACKUPS, which come with Stet's full download.
- HOST=0.0.0.0 serves other machines, and PORT is 8080 by default. HOSTS lists the names that people call it by, separated by commas, such as notes.example.com or a router's nas.lan or nas.fritz.box. The server refuses any other, apart from an address or a local name such as localhost.
- STET_BEHIND_PROXY=https says that a proxy in front of it handles TLS. With no proxy, as on a local network, set it to `none`. Passwords and cookies then travel unencrypted.
- DATA is the folder that it saves in, which has to be on a disk that lasts. After the first start, set DATA_THERE=1, so that it won't start empty if that disk is missing. Back it up with `out/backup --from FOLDER --to NEW_FOLDER`, and never with cp.
- ADMIN_EMAIL and ADMIN_PASSWORD add an admin. Use an address that's yours, since its mail can reset the password. Admins give roles, and can demote or disable each other. If no admin can sign in, a new address adds another.
- SMTP is the mail relay's HOST:PORT, and SMTP_LOGIN is user:password@HOST if it needs a login. For addresses beyond ASCII, the relay has to offer SMTPUTF8. MAIL_FROM is the sender's address, and SITE_URL is where a mail's links lead.
