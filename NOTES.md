# Notes

## Open questions for the owner
- **Should an empty row take a passage's bullets away?** A lone `|` is a row of cells that doesn't open with a bullet, but empty rows are layout. So it doesn't, and a stray `|` in a bulleted list changes none of its words.

## Rules that always hold
1. The server chooses the route. Changed or moved words, and rows that are joined or split, go to the book's editor, a changed kind goes to an accessibility reviewer, and a production manager always signs last.
2. Only the book's editor signs for the words, only an accessibility reviewer for the kind, and only a production manager releases. Each signs in their own name, and for the revision that they saw: any change to the proposal gets the next number, and a signature bears the current one.
3. Nobody approves, sends back or releases their own request.
4. Revising the words cancels the editor's approval, revising the kind cancels the accessibility approval, and each leaves the other standing.
5. The manager can release a request exactly when every approval that it needs is current.
6. A released or withdrawn request is frozen, and so is its history.
7. Freelance converters see only their own requests.
8. A request is made in its author's own name, and only they can revise or withdraw it. It stays with its book, and neither is ever deleted.
9. Each step adds one line to the end of its request's history, which says who did what, when, and to which revision. The line belongs to the request's author, and is never changed or removed.
10. Only a production manager adds a book or chooses its editor, invites people or gives out roles.
11. Each figure shows all of its passage's words in order, and every word that's added or lost has a numbered callout. So has every moved word, in both figures, unless its column shifts whole while other words are lost or added. Both figures also call out each join or split of a row.
12. A sending back lasts until the request is revised, or that desk signs again.
13. No request is released with a word moved to another column unless the editor approved it in that column, however many revisions it took to move it.
14. Editing the original never spares a replacement a reviewer that it needs against the original first submitted.
15. The cell check never says that all cells match if a word was lost, added, changed, or put under another row or heading, apart from labels and their separators. That includes the first original, if it can be checked.
16. A draft keeps every cell's words, even a tick or a minus, and has no findings against its table but an empty column's heading. Otherwise it's refused.
17. The cell check only informs. It alters no route, approval or callout, so even a perfect draft goes to the editor.
18. The **Also on this page** notice never lists or counts the request itself, a withdrawn one, another book's, one that shares no page, or one that its reader may not open.
19. That notice only informs. It refuses nothing, and changes no route, approval or history.
20. No request is released with a `•` that's a word lost, or a row joined or split, unless the editor approved it so, however many revisions it took.
21. A table with a row that doesn't open with a bullet gets the same route, callouts, draft and findings with tabs as with `|` for each tab.

| Who | Sees | Does, besides making requests and adding notes |
|-|-|-|
| Freelance converter | Their own requests | |
| In-house converter | Every request | |
| Editor | Every request | Approves or sends back the words, for their own books |
| Accessibility reviewer | Every request | Approves or sends back a change of kind |
| Production manager | Every request, and the accounts | Releases or sends back. Manages books and people |

## Other rules
- Spaces, line breaks, the tab or `|` between cells, and bullets are layout, and not words. A line with a tab or a `|` is a row of cells. Unless the passage has no bullets by the next rule, tabs that open a line, and one tab after an opening `•` bullet, don't make it one.
- A passage has no bullets if it has a row of cells, other than an empty one, that doesn't open with one. So every `•` and `-` in it is a word, whatever its kind. Every line of it that has a tab is a row, even an indented title or footnote.
- In any other passage, a bullet comes before a word other than `•`. On a line with no cells, it's a `•` that opens the line, a `•` after a space whose next word isn't `,`, `;` or `.`, or an opening `- ` with no numeral in the next word. In a row of cells, it's only an opening `• `. Any other `•` or `-` is a word, as in `Rye | •`, `Nuts: •;`, `•••`, `N•m` and `-*`.
- Punctuation, capitals, footnote marks and order count as words. So a table that becomes a list and gains a colon goes to the editor. So does an added soft hyphen, or an accent that's encoded differently, though the two callouts then look alike.
- A dash before a number is a word, so a list item typed as `- 2 eggs` goes to the editor, and shows its dash. `• 2 eggs` doesn't.
- The footnote marks `*`, `†` and `‡` at a word's end are words of their own. Any other, such as `¹`, is called out together with its word.
- If a passage has any row of cells, each of its words has a column, whatever the kind. It's where a table's figure would draw the word, so every tab or `|` before it on its line counts, even an indent. Otherwise its words have no columns.
- A word that both passages keep has moved if it has a column in each, and those differ. That's a change of words, even in a harmlessly reshaped table. Its callouts name both columns, and it isn't counted as lost or added.
- A column shifts whole if all the words that it keeps land in one column, and no word from another column is there too. So a value that lands under another heading is called out. A title or a footnote, on a line with no tab or `|`, doesn't stop a column from shifting whole into the first.
- If both passages have cells, joining a row to another line, or splitting one, is a change of words. Blank lines, empty rows, and rewrapping lines that aren't rows are layout.
- A join or a split is called out in both figures, from the first word after it that both passages keep, at most to the end of that word's cell. The key says which it is, and those words aren't counted as lost or added.
- A revision that joins or splits a row of either passage cancels the editor's approval. So does one that makes a plain line of a row, or a row of a plain line, if that line has several words or is next to a plain line. Otherwise rows could be made plain, rewrapped and made rows again, against rule 20.
- A revision cancels the editor's approval if it puts a word of either passage in a column where it wasn't in the revision before, even one that had no column. Taking all the cells away cancels nothing.
- As few words as possible are called out as lost or added, and a word that changes its place in the order counts as both. Where a table repeats a value, its columns and its lines are matched to tell which one was kept, so that as few moves, and then joins and splits, are called out as can be found. If over 500 words are added or lost, some unchanged ones may be called out too.
- A request that changes neither words nor kind goes straight to the manager.
- Correcting the original counts as a revision, just as changing the replacement does. The replacement is compared both with the current original and with that of revision 1, and needs every desk that either comparison calls for.
- While the original's words, columns, rows or kind differ from those first submitted, the request's screen says so above the figures, and one press shows the first original. The figures still compare the current passages.
- A request that an earlier version saved keeps its route and its approvals until it's revised, in spite of rules 13, 14 and 20, so it can have callouts and still not need the editor. Any revision routes it afresh. If the editor approved before a word moved, a tick was lost or a row was joined, her approval stands until she sends it back, or the words, columns or rows are revised again.
- A converter may withdraw her request until it's released. It then can't be released, whatever approvals it had.
- Nobody stands in for a signer who wrote the request. A manager's own request waits for a second manager, and a reviewer's for a second reviewer. If a book's editor asks to change its words, that waits until a manager gives the book another editor.
- A cancelled approval stays cancelled, even if a later revision puts the old words or kind back.
- Revising only the title, the page, the reason, or layout that leaves the columns and the rows as they were, cancels nothing. Saving with no change makes no revision.
- The editor and the accessibility reviewer may sign in either order.
- Sending a request back takes a note. Any revision puts it before that reviewer again, and the note stays in the history.
- A request's screen shows the last 100 steps of its history, and each press of a button shows 100 more.
- Until the release, a reviewer can change their mind either way. A manager's own sending back doesn't stop a release.
- An approval stands if its signer later leaves, changes role or hands over the book. A reviewer who is made a manager can release what they approved.
- If a book's editor leaves or changes role, its changes of words wait until a manager chooses another. The Books screen flags such a book. An invitation can't be withdrawn while its editor has books.
- The samples can be loaded only while there are no books, and can't be removed. Their accounts are ordinary accounts, which can sign real requests.
- Freelancers see every book's title and editor.
- The search of the requests finds a row that has each of its words in the title, page, book, converter or date, or in what its Editor, Accessibility and Stage columns show. The search of the books also reads "No longer an editor".
- There's no quota, since every account is invited and can be disabled.
- Where only some of a list's lines open with a bullet, its figure bullets only those. A numbered list's figure numbers every line.
- A wide table scrolls on a screen. On paper it gets smaller type, and its words may be broken.
- A passage has up to 10,000 characters. No two books have the same title.

### Drafting a list
- A table's first row of cells has its headings, and later ones are its rows. Any other line is plain. Blank lines and empty rows are ignored.
- While the original's kind is Table, both forms offer **Draft a list**. It fills in the replacement's text and kind, asks first if there's text to overwrite, and saves nothing. A refusal gives its reason and changes nothing.
- Each row becomes a line such as `• Flour: Rye; Water: 850 g`, with no semicolon after a cell's full stop. An empty cell is left out with its heading, a first column with no heading has no label, and plain lines are copied in place.
- If a cell's `•` would count as a bullet, the draft leaves out the space before each `•` in that line, as in `Heat:• mild`. If a plain line opens with a `•` or a `-` that would become a bullet, the draft is refused.

### The cell check
- When a table becomes a list or a numbered list, the check is above the figures on the request's screen, on paper and in the form's preview. It says that all cells match, or lists its findings in the table's order.
- A label is a heading's words and then a colon, taking the longest heading that fits. Its value runs to the next label or the line's end. Labels may come in any order, and words before the first are the first column's value. A copy of one of the table's plain lines has no labels.
- A value matches if it has exactly its cell's words, with or without one more `.`, `,` or `;` at the end. Anything else, including a value that's missing, repeated or given for an empty cell, is one finding. A label with nothing after it matches an empty cell.
- A `•` in a value is a word, as it is in a cell, unless it only parts that value from the next label.
- A finding about a cell gives the row's first cell that isn't empty, the heading and both wordings.
- A plain line must match word for word.
- Lines are paired in order: by their first cells where those agree, and in turn between such pairs. Where first cells repeat, lines that agree throughout are paired first. A line left over is one finding, lost or added.
- A heading that's never used as a label is one finding, listed last.
- A finding that loses or gains a footnote mark is tagged Footnote. Here that includes a superscript numeral that opens one of the table's plain lines.
- If the original first submitted is a table that gives other findings, those are shown under their own title, even if the current original is no longer a table or can't be checked. If only the first can't be checked, the check says why. All cells can then still match, unless the reason is that none of its headings is a label.
- The editor's **Send back** starts her note with the findings against both originals: each whole one that still fits, and a count of the rest. The other desks' notes start empty.

### Also on this page
- The notice is on both forms, where it follows the book and page as they're entered, and above the figures of an open request. It isn't printed, and a released or withdrawn request has none, even on its revise form.
- It lists the book's other open or released requests that share a page, each with its title as a link, its page, its converter and its stage. With none, there's no notice.
- The most recently submitted or revised comes first, and a signature or a note doesn't move it. It shows five at most, and says how many more there are.
- From a form, a link opens in a new tab, so that nothing typed is lost.
- A page is a number of up to five digits, or a range of two joined by `-` or `–`, where the second isn't smaller. A range covers its ends and every page between. Spaces around a number don't matter, and `007` is page 7.
- Any other page matches only the same text, ignoring capitals and spaces at its ends.
