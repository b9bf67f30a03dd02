# Reread

Document review where approvals belong to paragraphs. An author enters a policy or a proposal and names its reviewers, who approve each paragraph or object with a comment. When the author rewrites one, reviewers go back to that one alone, and see the wording that they last judged beside the new. Each person's desk lists what's waiting for them, and the author sees which paragraphs hold up acceptance, and because of whom.

    stet run --watch    # serves it at http://127.0.0.1:8081, and prints the codes that it would mail
    stet test           # runs the tests; --scripts also tries the built server
    stet prove          # proves the claims

It starts with no settings, and these commands need Node 22.15 or later. Anyone can join by confirming their email address, unless you turn that off in share/joining.stet. Reviewers aren't mailed, so send them the document's link. NOTES.md has the rules, and the questions that the brief left open.

## What's proved
These hold for every mutation, including any that's added later (src/rules.stet):
- A document is accepted only when it has a reviewer, and every named reviewer has approved the current wording of every paragraph. It can't then be changed or deleted until it's reopened.
- A verdict is saved only for a named reviewer, in their own name, on the paragraph's current wording.
- Nobody changes or removes someone else's verdict, or deletes a paragraph that has been judged, short of the author deleting the whole document.
- Only the author edits a document, apart from a reviewer judging or leaving it. The author never changes, and is never made a reviewer.

These are proved of the function that decides. That each query or mutation calls it rightly is only tested:
- A verdict is refused if the wording that it was sent with is outdated. One from an up-to-date screen is saved as it was given (`judge`).
- Rewording a paragraph leaves everyone where they stood on the others, and an approval of its old words doesn't count for different ones (`reword`).
- A paragraph holds a document up just when a named reviewer's approval of it is missing (`is_held_up_by`).
- A reviewer's desk never has a paragraph whose wording they've approved, and has each whose wording isn't what they last judged (`reason_to_look`).
- A document or its history is opened only for its author or a current reviewer (`readable` and `events`). No other query code can look inside those rows.

The proofs take the store's own code on trust.

## What's only tested
- Everything that the page shows and sends, including the comparison, and that a press carries the wording on the screen.
- Accounts, and that each is tied to its own email address.
- Races, lost replies, crashes and restarts, and strangers calling each route.
- What the history says. That it grows with each change once it has begun, and is never rewritten, is also checked on every save.

## The code
Start at src/document.stet, which has the data, and src/rules.stet. src/access.stet says who may see and do what, and the files beside it export what the screens in site/src/ call. share/ has what both sides use. Run `stet accept` after changing a saved type.

A document is saved whole at each change, and each verdict has a copy of its wording. That suits policies and proposals. At the very limits (test/largest_document.py), an approval took half a second, and the server 260 MB.

The page uses Stet's look, data table, sortable list, diff view, MultiSelect, dialogs, menus, tabs, toasts and tooltips. Two parts were left:
- The side-by-side comparison draws extra/prose_diff's pieces itself, since extra/diff_view shows prose in one column only. The history uses extra/diff_view.
- There are no keyboard shortcuts, so that a stray key can't approve anything.

## Putting it online
Stet's pages are experimental, and `stet doc KNOWN.pages` lists their known bugs.

For a hosting service, run `stet release --verify --target x86_64-linux-gnu` and then `stet deploy docker`, which adds a Dockerfile and out/backup. Ship everything in out/, and give it these settings. `stet doc DEPLOY BACKUPS` has the rest.
- HOST=0.0.0.0 serves other machines, and PORT is 8080 by default. HOSTS lists the names that people call it by, separated by commas, such as notes.example.com or a router's nas.lan or nas.fritz.box. The server refuses any other, apart from an address or a local name such as localhost.
- STET_BEHIND_PROXY=https says that a proxy in front of it handles TLS. With no proxy, as on a local network, set it to `none`. Passwords and cookies then travel unencrypted.
- DATA is the folder that it saves in, which has to be on a disk that lasts. After the first start, set DATA_THERE=1, so that it won't start empty if that disk is missing. Back it up with `out/backup --from FOLDER --to NEW_FOLDER`, and never with cp.
- ADMIN_EMAIL and ADMIN_PASSWORD add an admin. Use an address that's yours, since its mail can reset the password. Admins give roles, and can demote or disable each other. If no admin can sign in, a new address adds another.
- SMTP is the mail relay's HOST:PORT, and SMTP_LOGIN is user:password@HOST if it needs a login. MAIL_FROM is the sender's address, and SITE_URL is where a mail's links lead.
