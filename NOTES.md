# Notes

## Rules that always hold
1. The server chooses the route. Changed or moved words, and rows that are joined or split, go to the book's editor, a changed kind goes to an accessibility reviewer, and a production manager always signs last. The replacement needs every desk that it calls for against either the current original or the one first submitted, so editing the original never spares it a reviewer.
2. Only the book's editor signs for the words, only an accessibility reviewer for the kind, and only a production manager releases. Each signs in their own name, and for the revision that they saw: any change to the proposal gets the next number, and a signature bears the current one.
3. Nobody approves, sends back or releases their own request.
4. Revising the kind of either passage cancels the accessibility approval, revising the words of either cancels the editor's, and each leaves the other standing. A cancelled approval stays cancelled, even if the old words or kind are put back.
   - The words are revised if one is changed, if one is put in a column where it wasn't in the revision before (even one that had no column), or if a row is joined or split.
   - They're also revised if a row becomes a plain line, or the reverse, and that line has several words or is next to a plain line. Otherwise rows could be made plain, rewrapped and made rows again, against rule 6.
   - Taking all the cells away cancels nothing. Nor does revising any other layout, the title, the page or the reason.
5. The manager can release a request exactly when every approval that it needs is current.
6. No request is released with a word moved to another column, a `•` that's a word lost, or a row joined or split, unless the editor approved it so, however many revisions it took.
7. A sending back lasts until the request is revised, or that desk signs again.
8. A released or withdrawn request is frozen, and so is its history.
9. Freelance converters see only their own requests. Everyone else sees every request.
10. A request is made in its author's own name, and only they can revise or withdraw it. It stays with its book, and neither is ever deleted.
11. Each step adds one line to the end of its request's history, which says who did what, when, and to which revision. The line belongs to the request's author, and is never changed or removed.
12. Only a production manager adds a book or chooses its editor, sees the accounts, invites people or gives out roles.
13. Each figure shows all of its passage's words in order, and every word that's added or lost has a numbered callout. So has every moved word, in both figures, unless its column shifts whole while other words are lost or added. Both figures also call out each join or split of a row.
14. The cell check never says that all cells match if a word was lost, added, changed, or put under another row or heading, apart from labels and their separators. That includes the first original, if it can be checked.
15. A draft keeps every cell's words, even a tick or a minus, and has no findings against its table but an empty column's heading. Otherwise it's refused.
16. The **Also on this page** notice never lists or counts the request itself, a withdrawn one, another book's, one that shares no page, or one that its reader may not open.
17. The cell check and that notice only inform. They refuse no request, and alter no route, approval, callout or history, so even a perfect draft goes to the editor.
18. A table with a row that doesn't open with a bullet gets the same route, callouts, draft and findings with tabs as with `|` for each tab.

A request that an earlier version saved is excepted from rules 1 and 6, as README.md's Limits say.

## Other rules

### Words and bullets
- A passage has up to 10,000 characters. Its spaces, its line breaks, the tab or `|` between its cells, and its bullets are layout, and not words.
- Punctuation, capitals, footnote marks and order count as words. So a table that becomes a list and gains a colon goes to the editor. So does an added soft hyphen, or an accent that's encoded differently, though the two callouts then look alike.
- The footnote marks `*`, `†` and `‡` at a word's end are words of their own. Any other, such as `¹`, is called out together with its word.
- A passage has no bullets if it has a row of cells that doesn't open with one. Every `•` and `-` in it is then a word, whatever its kind. An empty row, such as a lone `|`, takes no bullets away.
- In any other passage, a bullet comes before a word other than `•`. On a line with no cells, it's a `•` that opens the line, a `•` after a space whose next word isn't `,`, `;` or `.`, or an opening `- ` with no numeral in the next word. In a row of cells, it's only an opening `• `. Any other `•` or `-` is a word, as in `Rye | •`, `Nuts: •;`, `•••`, `N•m`, `-*` and `- 2 eggs`.

### Rows and columns
- A line with a tab or a `|` is a row of cells, and any other line is plain. But where a passage can have bullets, tabs that open a line, and one tab after an opening `•` bullet, don't make it a row.
- If a passage has any row of cells, each of its words has a column, whatever the kind. It's where a table's figure would draw the word, so every tab or `|` before it on its line counts, even an indent. Otherwise its words have no columns.
- A word that both passages keep has moved if it has a column in each, and those differ, even in a harmlessly reshaped table.
- A row is joined or split if it runs into another line, or is broken over two. Blank lines, empty rows, and rewrapping plain lines are layout.

### Figures and callouts
- As few words as possible are called out as lost or added, and a word that changes its place in the order counts as both. Where a table repeats a value, its columns and its lines are matched to tell which one was kept, so that as few moves, and then joins and splits, are called out as can be found. If over 500 words are added or lost, some unchanged ones may be called out too.
- A moved word's callouts name both columns. A join's or a split's say which it is, and run from the first word after it that both passages keep, at most to the end of that word's cell. None of these words is counted as lost or added.
- A column shifts whole if all the words that it keeps land in one column, and no kept word from another column is there too. A title or a footnote, on a line with no tab or `|`, doesn't stop a column from shifting whole into the first.
- While the original's words, columns or kind differ from those first submitted, or one of its rows has been joined or split, the request's screen says so above the figures, and one press shows the first original.
- Where only some of a list's lines open with a bullet, its figure bullets only those. A numbered list's figure numbers every line.
- A wide table scrolls on a screen. On paper it gets smaller type, and its words may be broken.

### Revising and signing
- Correcting the original is a revision, just as changing the replacement is. Saving with no change makes no revision.
- The editor and the accessibility reviewer may sign in either order, and can change their minds either way until the release.
- Sending a request back takes a note, which stays in the history. A manager's own sending back doesn't stop a release.
- Nobody stands in for a signer who wrote the request. A manager's own request waits for a second manager, and a reviewer's for a second reviewer. If a book's editor asks to change its words, that waits until a manager gives the book another editor.
- An approval stands if its signer later leaves, changes role or hands over the book. A reviewer who is made a manager can release what they approved.
- A request's screen shows the last 100 steps of its history, and each press of a button shows 100 more.

### Books, samples and searches
- No two books have the same title. Freelancers see every book's title and editor.
- If a book's editor leaves or changes role, its changes of words wait until a manager chooses another. The Books screen flags such a book. An invitation can't be withdrawn while its editor has books.
- The samples can be loaded only while there are no books.
- The search of the requests reads a row's title, page, book, converter and date, and what its Editor, Accessibility and Stage columns show. The search of the books also reads "No longer an editor".

### Drafting a list
- A table's first row of cells has its headings, and later ones are its rows. Blank lines and empty rows are ignored.
- While the original's kind is Table, both forms offer **Draft a list**. It asks first if there's text to overwrite, and saves nothing. A refusal gives its reason and changes nothing.
- A row's line has no semicolon after a cell's full stop. An empty cell is left out with its heading, a first column with no heading has no label, and plain lines are copied in place.
- If a cell's `•` would count as a bullet, the draft leaves out the space before each `•` in that line.

### The cell check
- When a table becomes a list or a numbered list, the check is above the figures on the request's screen, on paper and in the form's preview. Its findings are in the table's order.
- A label is a heading's words and then a colon, taking the longest heading that fits. Its value runs to the next label or the line's end. Labels may come in any order, and words before the first are the first column's value. A copy of one of the table's plain lines has no labels.
- A value that doesn't match its cell, or is missing, repeated or given for an empty cell, is one finding. That gives the row's first cell that isn't empty, the heading and both wordings. A label with nothing after it matches an empty cell.
- A `•` in a value is a word, as it is in a cell, unless it only parts that value from the next label.
- Lines are paired in order: by their first cells where those agree, and in turn between such pairs. Where first cells repeat, lines that agree throughout are paired first. A line left over is one finding, lost or added.
- A heading that's never used as a label is one finding, listed last.
- A finding that loses or gains a footnote mark is tagged Footnote. Here that includes a superscript numeral that opens one of the table's plain lines.
- If the original first submitted is a table that gives other findings, those are shown under their own title, even if the current original is no longer a table or can't be checked. If only the first can't be checked, the check says why. All cells can then still match, unless the reason is that none of its headings is a label.
- Only the editor's **Send back** starts its note with the findings, against both originals: each whole one that still fits, and a count of the rest.

### Also on this page
- The notice is on both forms, where it follows the book and page as they're entered, and above the figures of an open request. It isn't printed, and a released or withdrawn request has none, even on its revise form.
- Each request in it has its title as a link, its page, its converter and its stage. With none to list, there's no notice.
- The most recently submitted or revised comes first, and a signature or a note doesn't move it.
- From a form, a link opens in a new tab, so that nothing typed is lost.
- A range covers its ends and every page between. Spaces around a number don't matter, and `007` is page 7.
