# Print Departure Approvals

Some printed tables and sidebars can't be read on a small screen, so whoever converts a book to an ebook has to rework them. This web app is where a converter asks for permission to do that.

She submits the printed passage and her replacement. The server compares them, and chooses who has to approve.
- The book's editor approves if a word was changed or moved to another column, or if a row was joined or split.
- An accessibility reviewer approves if the kind of passage changed, as from a table to a list.
- A production manager always signs last, which releases the request and freezes it. If neither the words nor the kind changed, it goes straight to the manager.

Reviewers see the two passages as numbered figures, with callouts on what changed. For a table, the app can draft a list, and it checks a list against its table cell by cell. It also points out the book's other requests about the same page. SPEC.md is the owner's brief, and NOTES.md has the detailed rules.

## Try a request
Start the server from this folder. It creates the first production manager, and keeps what it saves in data/.

    ADMIN_NAME="Mara Quill" ADMIN_EMAIL=mara@example.com ADMIN_PASSWORD='choose a long one' stet run

Open http://127.0.0.1:8080. In the steps below, press **Sign out** before you sign in as the next person.

1. Sign in as `mara@example.com`, with the password `choose a long one`. Press **Try it with samples**, enter `samples for a day` as their password, and press **Load the samples**. That adds six accounts, three books and five requests.
2. Sign in as the converter, `noor@press.example`, with the samples' password, and press **New request**. Choose the book `The Patient Loaf`, and enter the title `Water for each flour` and the page `12`. Choose Table as the original kind, and enter this as the original text:

       Flour | Water
       Rye | 850 g
       Spelt | 700 g

3. Press **Draft a list**. The replacement becomes this list, and the preview says "All cells match."

       • Flour: Rye; Water: 850 g
       • Flour: Spelt; Water: 700 g

4. Press **Send for approval**. The request needs both reviewers, since its labels are added words and the table has become a list.
5. Sign in as the book's editor, `edith@press.example`. Open **Water for each flour**, look at the callouts, and press **Approve the words**.
6. Sign in as the accessibility reviewer, `amara@press.example`. Open the request, and press **Approve the kind**.
7. Sign in as Mara again. Open the request, press **Release**, and then press **Release and freeze**. It now says Released, and nobody can change it.

For real work, skip the samples. Invite people on the **People** screen, and add a book on the **Books** screen. `stet run` prints its mail, so that's where an invitation's link will be.

## What's proved
`stet prove` shows all that's in this section, for calls that don't panic or run out of memory. It takes Stet's word for the store and for who is signed in.

The proofs take the app's reading of what was typed as given: which marks are words, which line, column or cell each is in, which lines are rows, and which pages are meant. That reading is only tested, and so is all that the screens do. Where it's wrong, a change can get past these rules, as a tick can if it's read as a bullet (see Limits).

**Every change that the server can save** follows these rules, and is also checked against them as it runs (src/state.stet). They cover the samples, and any call that's added later. They don't go back over rows that an earlier version saved.
- When it's submitted or revised, a request is routed to the editor exactly if its words changed or moved to another column, or a row was joined or split, and to the accessibility reviewer exactly if its kind changed. The replacement is compared with both the current original and the one first submitted. A move, a join or a split counts only if both passages have cells. Nothing else alters a route.
- Only the book's editor signs for the words, only an accessibility reviewer for the kind, and only a manager releases, each in their own name.
- Any change to a proposal gets the next revision number, and a new signature bears the current one.
- No account approves, sends back or releases its own request.
- Revising the words, putting one in a new column, or joining or splitting a row, cancels the editor's approval. Revising the kind cancels the accessibility approval, and each leaves the other standing.
- A sending back lasts until the request is revised, or that desk signs again.
- A release has every approval that it needs. A released or withdrawn request never changes, and nor does its history.
- Only its author makes, revises or withdraws a request. It stays with its book, and neither is ever removed.
- Each step adds one line to the end of the request's history, which says who did what, when, and to which revision. The line belongs to the request's author, and never changes. No line tells of a step that wasn't saved.
- Only a manager changes the books.

**Today's calls about a request are accepted exactly when they should be** (src/promises.stet).
- Anyone signed in can submit a request about any book. Its author can revise or withdraw it while it's open and as they saw it. The proposal that's saved is the one that they sent.
- A desk's signer can approve or send back an open request that's routed there, unless they wrote it. A release also needs every approval on the route, and nothing more.
- A signature is refused if it names any revision but the current one, or if that desk's decision has changed meanwhile. The revision number that a screen is sent belongs to the passages that come with it.
- A freelancer can open only their own requests, and everyone else can open all. Whoever can open one can add a note, until it's frozen.

**A freelancer isn't shown another's requests** (src/privacy.stet).
- Each of today's calls that names another's request gets the same refusal as on an empty server.
- What another's request says makes no difference to any request, history or earlier revision that they open. The same is only tested for what its history says.
- Their lists have only their own requests, and the count on the tab that's showing is the length of its list.
- Their **Also on this page** notices list and count only their own.
- No code can look inside a saved request or its history without passing that test of who is asking, apart from the rules above and an index that reads each request's book.

**The notice that the server sends never lists or counts a request that doesn't belong** (src/promises.stet and src/same_page.stet). That means the request itself, a withdrawn one, another book's, or one that shares no page. It lists up to five and counts the rest, and a released or withdrawn request gets none. Two ranges match exactly if some page is in both (src/print_pages.stet). That the form asks about the right book, and what each entry says, are only tested.

**Revising an approved request can't get unseen words, or an unseen kind, released** (src/nothing_unseen.stet). If the replacement's words or kind differ from either original's, they're the ones that were approved, a moved word is in the column where the editor approved it, and a row is joined or split only as she approved it. Its layout can still change unseen, and that includes taking away all its cells. This is proved for one round of approvals. Runs with several rounds, or with sendings back, are tested.

**Dividing text into words loses nothing** but spaces, `|`, `•`, hyphens and byte order marks, and keeps the rest in order (share/lines.stet). So no other character can be added, lost or moved past another without the editor. That doesn't cover a `•` that's a tick, or a hyphen that's a minus.

**The cell check says that all cells match only if the list keeps every cell that it read** (share/cell_check.stet and share/findings.stet). That goes for the first original too, if it's a table that can be checked. It's only tested that a faithful list gets no findings.
- The list has a line for each of the table's, in order, and no other.
- A line that isn't read as a row, such as a title or a footnote, has the same words.
- Each cell's words are given once, on its row's line and under its heading, with at most one more `.`, `,` or `;` at the end. A line's first cell may go without its label, and an empty cell is given no words.
- Every heading is used as a label somewhere.

**A request's history is sent at most 100 lines at a time,** however long it grows (src/access.stet).

## What's only checked as it runs
- Only a manager sets someone else's name.
- Only a manager invites people, gives out roles or disables an account.
- A draft is read back before it's used, and refused unless it has every cell's words and no finding but an empty column's heading.

## What's only tested
Run the tests with `stet test --scripts`, which needs Node 22.15 or later, Python 3.9 or later, and Chromium. Nothing in this section is proved.

**Reading a passage**
- Every rule about words rests on where one word ends and the next begins, on which line and column each is in, and on a hyphen or a `•` being kept unless it's a bullet. So that reading is compared with a plain version, and tried on signs and ticks in ten layouts. Generated tables and list items also lose each of their ticks and dashes in turn.
- A table with tabs gets the same route, callouts, draft and findings as with `|`, if it has a row with no bullet.
- Joins and splits are told apart from blank lines, empty rows and rewrapping. Every layout of four words is tried, as a route and in every run of revisions.

**The figures**
- Each figure shows all of its passage, and calls out just the words that were added, lost or moved, apart from a column that shifts whole while others are lost or added.
- Both figures call out each join and split, and dropping whole rows calls out none.
- A table of up to 40 columns fits a printed sheet.

**Drafts and the cell check**
- Tests cover how a table is read into cells, and a list into values. Whether a list has findings is compared with a plain version, on generated tables with slips in them.
- They also cover which lines are paired, what each finding says, its Footnote tag, which findings the first original adds, and how a draft is worded.
- Tables of signs and ticks are drafted, and the editor's note fits its limit and accounts for every finding.

**The screens**
- The form forecasts the route and the cancelled approvals. A request's screen tells of a changed original, and shows the first.
- The notice misses none of the book's requests, puts the latest first, follows the book and page in a form, and isn't printed.
- The page sends back the revision that its signer was looking at.
- Tests also cover accounts, the samples, the search, the example above, and the rest of what the screens show.

**The server**
- Another's lines of history change no reply to a freelancer. Nor do another's requests change the other counts, the order and details of their lists, or the replies to their own changes. Nothing checks how long a reply takes, and a list takes longer as the house has more requests, as a notice does when its book has.
- A list leaves out no request that belongs in it, all of a history can be read, and a note added to the history is saved as it was typed.
- Each step is saved once, through lost replies, races and crashes.

## Limits
**Ticks, signs and bullets**
- A `|` is never a word, even in `|x|`, so losing one goes to the editor only if that moves a word to another column.
- The minus in a line such as `- £ 5`, and the dot in `5 N • m`, are read as bullets, so they can be lost without the editor. Write `- £5` and `5 N•m`.
- Every `•` and `-` is a word only in a passage that has a row of cells with words and no opening bullet, as most rows of headings are. In such a passage a real bullet is a word too, so dropping one goes to the editor.
- If every row opens with `• `, or there's no row, a rating or a key that opens its line is still a bullet, and can be lost without the editor. Tabs that open a line are then only an indent, and a `•` and a tab are a bullet, so use `|` in a table that has only such lines.
- In a list or other passage that has bullets, a tick between a space and a word is safe only if that word is `,`, `;` or `.`. So `Nuts: •; Soy: no` keeps its tick, and `Nuts: • Soy: no` or `Heat: • mild` can lose it without the editor. Write `Heat:• mild`, as a draft does.

**Rows and columns**
- In a passage with no bullets, a title or a footnote that's indented by a tab is a row, and such a title would be taken for the headings.
- A join or a split counts only if both passages have cells, so rows can still run together unseen once all the cells are taken away.
- A revision that makes a row of a plain line, or the reverse, may cancel the editor's approval though it joins nothing.

**Figures and callouts**
- A value that moves to another column may have no callout if both columns' headings are reworded too. The request still goes to the editor, but only the headings are called out.
- A join or a split is found between words that both passages keep. If all the words on one side of it are reworded, only they are called out. Where rows repeat words and are also reworded or reordered, one may be called out that wasn't meant. The editor signs either way.
- **Show the first original** marks nothing. So a footnote that's deleted from both passages is called out only by **Compare with** Revision 1, though it still goes to the editor.
- A callout can break up a symbol that's made of several characters, so that a figure draws the flag 🇬🇧 as two letters. The key under it is right.
- Thousands of callouts make a screen slow. A table with 1,600 changed cells took 5 seconds to open, and contrived passages took up to 42.
- A very wide table runs off a printed sheet. On A4, 60 columns fitted and 80 didn't.

**Drafts and the cell check**
- A table can't be drafted or checked if it has no rows, repeats a heading, or has words with no heading after its first column. A list with no labels can't be checked either. The screen says which it is.
- Headings take one row, and any later row of headings is read as an ordinary row. So a table in two parts is drafted under the first part's headings, and all its cells are said to match.
- A draft turns the heading `Name:` into the label `Name::`, and takes `|---|---|` for a row.
- A draft is refused if it would be over 10,000 characters, if a cell would be read as holding a label, or if a `•` or a dash that's a word would open a line and so become a bullet, as in the key `• contains nuts`. Such a key, typed into a list by hand, is a bullet there and gets a finding.

**The notice and the search**
- The notice reads a page only as a number of up to five digits, or as a range such as `88-90` or `88–90` whose second number isn't smaller. Any other page, such as `xiv` or `118–19`, matches only the same text, ignoring capitals and spaces at its ends. So `118–19` doesn't match `118`, and should be written `118–119`.
- A freelancer's notice has only her own requests, so it can't warn her of anyone else's. Her reviewers' notices have them all.
- If a book is renamed while it's chosen in a new request's form, that form's notice vanishes, or follows another book that takes the old title. The request still goes to the right book, and its own screen has the right notice.
- The search looks for each word anywhere in a row, and only in the tray that's showing. It doesn't read the kinds, or "Your turn".

**People and saved requests**
- The app trusts a converter to copy the original faithfully, since it never sees the printed page.
- It also trusts managers, who give out roles and can demote or disable each other. One could invite a second account of their own, and sign with that.
- Only its author can withdraw a request. So if a converter has left, nobody can close one of hers that shouldn't be released, and it stays in its page's notice.
- There's no quota, and nothing is ever deleted, not even the samples. Every account is invited, and a manager can disable one that saves too much.
- Disable the sample accounts before real work. They're ordinary accounts that can sign real requests, and whoever loaded them knows their password.
- A request that an earlier version saved keeps its route until it's revised, and keeps the approvals that it had until they're sent back or cancelled. So one whose word had already moved, whose tick was already lost, whose rows were already joined, or whose original had already been rewritten, can have callouts and still be released without the editor's seeing them.

## Finding your way
- src/ is the server. Start at request.stet, and go on to access.stet, state.stet, request_rules.stet and history_rules.stet. print_pages.stet and same_page.stet find the other requests about a page. promises.stet, privacy.stet and nothing_unseen.stet have only proofs.
- share/ has what both the server and the page use. Read each of these groups in order.
  - token.stet, bullets.stet, lines.stet and places.stet divide a passage into words and columns. ink.stet is only for their proofs.
  - difference.stet says what counts as a change, and route.stet says who then signs.
  - matching.stet, changes.stet and comparison.stet lay out the figures.
  - grid.stet, labels.stet, pairing.stet, findings.stet and cell_check.stet check a list against its table, and list_draft.stet drafts one.
- site/src/ is the page, with a file for each screen.

The page uses Stet's look, data tables, dialogs, menus, tabs, toasts, combobox and icons. It leaves out these parts:
- extra/diff_view merges two drafts into one text, or compares them by lines, and has no numbered callouts. The figures use the `diff` library directly.
- extra/data_table isn't used inside a figure, where a table is a picture of the passage and mustn't be sorted or turned into cards. Nor is it used for the cell check's findings, which are sentences that stay in the table's order, or for the five links in **Also on this page**, which stay latest first.
- extra/panes would separate the figures, whose captions have to line up, and which stack on a phone.
- Tooltips would hide what each figure's key shows outright, and shortcuts would make it too easy to sign without looking.

## Putting it online
Stet's pages are experimental.

For a hosting service, run `stet release --verify --target x86_64-linux-gnu` and then `stet deploy docker`, which adds a Dockerfile and out/backup. Ship everything in out/, and give it these settings. `stet help deploy` lists the other ways to run it.
- HOST=0.0.0.0 serves other machines, and PORT is 8080 by default. HOSTS lists the names that people call it by, separated by commas, such as notes.example.com or a router's nas.lan or nas.fritz.box. The server refuses any other, apart from an address or a local name such as localhost.
- STET_BEHIND_PROXY=https says that a proxy in front of it handles TLS. With no proxy, as on a local network, set it to `none`. Passwords and cookies then travel unencrypted.
- DATA is the folder that it saves in, which has to be on a disk that lasts. After the first start, set DATA_THERE=1, so that it won't start empty if that disk is missing. Back it up with `out/backup --from FOLDER --to NEW_FOLDER`, and never with cp.
- ADMIN_EMAIL and ADMIN_PASSWORD add a production manager, whose name is ADMIN_NAME. Use an address that's yours, since its mail can reset the password. If no manager can sign in, a new address adds another.
- SMTP is the mail relay's HOST:PORT, and SMTP_LOGIN is user:password@HOST if it needs a login. MAIL_FROM is the sender's address, and SITE_URL is where a mail's links lead.
