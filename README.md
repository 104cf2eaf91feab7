# Print Departure Approvals

When a printed table or sidebar won't survive on a small screen, an ebook converter asks here to rework it. The server compares her replacement with the original. Changed words go to the book's editor, a changed kind goes to an accessibility reviewer, and a production manager signs last. Reviewers see the two versions as numbered figures, with a callout on every word added or lost. NOTES.md has the rules and the open questions.

    ADMIN_NAME="Mara Quill" ADMIN_EMAIL=mara@example.com ADMIN_PASSWORD='choose a long one' stet run

Open http://127.0.0.1:8080 and sign in as that first production manager. Then either invite people and add a book, or press **Try it with samples** for six accounts, three books and five requests. `stet run` prints its mail, so that's where an invitation's link will be.

## What's proved
`stet prove` shows these of every change that the server can save, which is also checked against them as it runs:
- A request needs the editor exactly when its words changed, and the accessibility reviewer exactly when its kind did.
- Only the book's editor signs for the words, only an accessibility reviewer for the kind, and only a manager releases, each in their own name.
- No account approves or releases its own request.
- Revising the words cancels the editor's approval, revising the kind cancels the accessibility approval, and each leaves the other standing.
- A release has every approval that it needs. A released or withdrawn request never changes, and nor does its history.
- Only its author makes, revises or withdraws a request. It stays with its book, and its history only grows.
- Only a manager changes the books.

It shows these of the functions that decide. That the server passes them the right request and caller is only tested.
- Any manager but its author may release an open request, as soon as every approval that it needs is current.
- A freelancer can open only their own saved requests and histories, and everyone else can open all. Nothing else can look inside those rows, apart from the rules above.

## What's only tested
- How text divides into words, on which every rule about words rests, and that each changed word gets a callout.
- That a signature is refused if the request has been revised since the signer saw it.
- That no list, count or refusal tells a freelancer of another's request.
- That each step is written in the history, and is saved once through lost replies, races and crashes.
- Accounts, the samples, and all that the screens show.

Run `stet test --scripts`, which needs Node 22.15 or later and Python 3.9 or later.

The app trusts a converter to copy the original faithfully, since it never sees the printed page. It also trusts managers, who give out roles and can demote or disable each other. One could invite a second account of their own, and sign with that.

## Finding your way
- share/ divides passages into words, chooses the route and lays out the figures, for both the server and the page.
- src/ is the server. Start at request.stet, and go on to access.stet, state.stet and request_rules.stet.
- site/src/ is the page, with a file for each screen.

The page uses Stet's look, data tables, dialogs, menus, tabs, toasts, combobox and icons. It leaves out these parts:
- extra/diff_view merges two drafts into one text, or compares them by lines, and has no numbered callouts. The figures use the `diff` library directly.
- extra/data_table isn't used inside a figure, where a table is a picture of the passage and mustn't be sorted or turned into cards.
- extra/panes would separate the figures, whose captions have to line up, and which stack on a phone.
- Tooltips would hide what each figure's key shows outright, and shortcuts would make it too easy to sign without looking.

## Putting it online
Stet's pages are experimental, and `stet doc KNOWN.pages` lists their known bugs.

For a hosting service, run `stet release --verify --target x86_64-linux-gnu` and then `stet deploy docker`, which adds a Dockerfile and out/backup. Ship everything in out/, and give it these settings. `stet doc DEPLOY BACKUPS` has the rest.
- HOST=0.0.0.0 serves other machines, and PORT is 8080 by default. HOSTS lists the names that people call it by, separated by commas, such as notes.example.com or a router's nas.lan or nas.fritz.box. The server refuses any other, apart from an address or a local name such as localhost.
- STET_BEHIND_PROXY=https says that a proxy in front of it handles TLS. With no proxy, as on a local network, set it to `none`. Passwords and cookies then travel unencrypted.
- DATA is the folder that it saves in, which has to be on a disk that lasts. After the first start, set DATA_THERE=1, so that it won't start empty if that disk is missing. Back it up with `out/backup --from FOLDER --to NEW_FOLDER`, and never with cp.
- ADMIN_EMAIL and ADMIN_PASSWORD add a production manager, whose name is ADMIN_NAME. Use an address that's yours, since its mail can reset the password. If no manager can sign in, a new address adds another.
- SMTP is the mail relay's HOST:PORT, and SMTP_LOGIN is user:password@HOST if it needs a login. MAIL_FROM is the sender's address, and SITE_URL is where a mail's links lead.
