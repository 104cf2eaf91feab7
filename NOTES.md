# Notes

## Open questions for the owner
- **Who signs when the usual signer wrote the request?** Nobody approves their own, and a release counts as an approval. So a manager's own request waits for a second manager, even with every approval current, and a reviewer's for a second reviewer. If a book's editor asks to change its words, that waits until a manager gives the book another editor. Should there be a stand-in?
- **Is punctuation a word?** Here it is, and so are capitals, footnote marks and the order of the words, since each can change the sense. So a table that becomes a list and gains a colon goes to the editor too.
- **Is a dash before a number a bullet or a minus?** Here it's a word, so that `- 18 °C` can't lose its sign without the editor. The price is that a list item typed as `- 2 eggs` goes to the editor too, and shows its dash. `• 2 eggs` doesn't.
- **May a converter withdraw a request?** Here she may, until it's released. A withdrawn request can't be released, whatever approvals it had.
- **Should freelancers see every book's title and editor?** They do, so that they can choose one.

## Rules that always hold
1. The server chooses the route. Changed words go to the book's editor, a changed kind goes to an accessibility reviewer, and a production manager always signs last.
2. Only the book's editor signs for the words, only an accessibility reviewer for the kind, and only a production manager releases. Each signs in their own name, and for the revision that they saw: any change to the proposal gets the next number, and a signature bears the current one.
3. Nobody approves, sends back or releases their own request.
4. Revising the words cancels the editor's approval, revising the kind cancels the accessibility approval, and each leaves the other standing.
5. The manager can release a request exactly when every approval that it needs is current.
6. A released or withdrawn request is frozen, and so is its history.
7. Freelance converters see only their own requests.
8. A request is made in its author's own name, and only they can revise or withdraw it. It stays with its book, and neither is ever deleted.
9. Each step adds one line to the end of its request's history, which says who did what, when, and to which revision. The line belongs to the request's author, and is never changed or removed.
10. Only a production manager adds a book or chooses its editor, invites people or gives out roles.
11. Each figure shows all of its passage's words in order, and every word that's added or lost has a numbered callout.
12. A sending back lasts until the request is revised, or that desk signs again.

| Who | Sees | Does, besides making requests and adding notes |
|-|-|-|
| Freelance converter | Their own requests | |
| In-house converter | Every request | |
| Editor | Every request | Approves or sends back the words, for their own books |
| Accessibility reviewer | Every request | Approves or sends back a change of kind |
| Production manager | Every request, and the accounts | Releases or sends back. Manages books and people |

## Other rules
- Spaces, line breaks, the tab or `|` between cells, and bullets are layout, and not words. Tabs that open a line are an indent, and one tab after an opening `•` bullet doesn't divide cells.
- A bullet comes before a word other than `•`. On a line with no cells, it's a `•` that opens the line or follows a space, or an opening `- ` with no numeral in the next word. In a row of cells, it's only an opening `• `. Any other `•` or `-` is a word, as in `Rye | •`, `•••`, `N•m` and `-*`.
- As few words as possible are called out, and a word that moves counts as lost and added. If over 500 words are added or lost, some unchanged ones may be called out too.
- A request that changes neither words nor kind goes straight to the manager. That includes moving a word to the next cell, if the order stays.
- Correcting the original counts as a revision, just as changing the replacement does.
- A cancelled approval stays cancelled, even if a later revision puts the old words or kind back.
- Revising only the title, the page, the reason or the layout cancels nothing. Saving with no change makes no revision.
- The editor and the accessibility reviewer may sign in either order.
- Sending a request back takes a note. Any revision puts it before that reviewer again, and the note stays in the history.
- A request's screen shows the last 100 steps of its history, and each press of a button shows 100 more.
- Until the release, a reviewer can change their mind either way. A manager's own sending back doesn't stop a release.
- An approval stands if its signer later leaves, changes role or hands over the book.
- If a book's editor leaves or changes role, its changes of words wait until a manager chooses another. The Books screen flags such a book. An invitation can't be withdrawn while its editor has books.
- The samples can be loaded only while there are no books, and can't be removed.
- A passage has up to 10,000 characters. No two books have the same title.
