# Reviews

## 2027-01-08, of commit 2c841e5
I read the code, and drove the built server by its calls and in Chromium. These held up:
- Strangers, a disabled account, a demoted one, reused invitations, and two freelancers sharing a browser.
- A repeated submission, a kill and a restart, a release racing a revision, and two managers demoting each other.
- Signing while a revision arrives, unsaved typing through a reload, Back or an outage, and the notice's links.
- Control characters and markup in a passage, a phone's screen, and the list and notice for 3,000 of the largest requests.

Below, ⇥ is a tab and ⏎ is a line break. Passages are tables unless they're called lists.

### Bugs, worst first
**1. In a table with tabs, a cell's tick can be lost or moved, and released without the editor.**
- Input: the original `Nuts⇥Soy⇥Dish⏎•⇥•⇥Satay⏎⇥•⇥Miso soup`, and the replacement `Nuts⇥Soy⇥Dish⏎•⇥•⇥Satay⏎⇥⇥Miso soup`. The soup has lost its tick under Soy.
- Right answer: it goes to the editor, with a callout on the `•` (SPEC.md, and rules 1 and 11). NOTES.md counts a cell's tick as a word, Fig. 1 draws this one in its cell, and the same table with `|` for each tab does go to the editor. NOTES.md's exception for a tab after a bullet fits this line too, but no owner would want an allergen dropped by it.
- What it did: it said "The words are unchanged" and "No words lost", and the manager released it at once. Deleting that tick in a revision left the editor's approval standing. Against the list `• Nuts:•; Soy:•; Dish: Satay⏎Miso soup`, the cell check said "All cells match", against rule 15.
- Moving a tick to another row did the same: `Nuts⇥Dish⏎•⇥Walnut loaf⏎⇥Rye loaf` to `Nuts⇥Dish⏎⇥Walnut loaf⏎•⇥Rye loaf` was released with no editor and no callout.

**2. In a table with tabs, a row that has only its last cell loses its heading, and "All cells match".**
- Input: the original `Drug⇥Adult⇥Child⏎Aspirin⇥10 mg⇥2 mg⏎⇥⇥5 mg`, as a merged or empty first cell is pasted. Press **Draft a list**.
- Right answer: the last line is `• Child: 5 mg`, or the draft is refused with a reason. The figure draws `5 mg` under Child, and with `|` for each tab that list matches. NOTES.md calls opening tabs an indent, but README.md warned only of rows of two cells, and the screen gives no warning.
- What it did: it drafted `• Drug: Aspirin; Adult: 10 mg; Child: 2 mg⏎⇥⇥5 mg`, where the child's dose has no label, and said "All cells match". The right list got a finding: "The line “5 mg” became “• Child: 5 mg”."

**3. If a book is renamed while the new request form is open, the notice stops following it.**
- Input: the book `Knots` has `Table 2` on page 31. In the form, choose `Knots` and page `31`. A manager renames the book `Knots, 1st ed.`, and later adds a new `Knots` that gets a request on page 31.
- Right answer: the notice still lists `Table 2`, and never another book's request (rule 18).
- What it did: after the renaming the notice vanished, and then it listed the new book's request. The form was still sent to `Knots, 1st ed.`, and only the saved request's screen listed `Table 2`.

### Named gaps that could hurt, for the owner to decide
I saw each of these. README.md or NOTES.md allows it, and you've already settled those marked so.
1. **A blank corner cell turns a row into the headings.** `⇥Water⏎Rye⇥850 g⏎Spelt⇥700 g` is drafted as `⇥Water⏎• Rye: Spelt; 850 g: 700 g`, and "All cells match". README.md says to use `|`, but the screen doesn't.
2. **A dose can move with no callout if its headings are reworded too.** `Drug | Adult | Child⏎X | 5 mg |` to `Drug | Adults | Children⏎X | | 5 mg` goes to the editor, but only the headings are called out. Rule 11 allows that, though NOTES.md also says "a value that lands under another heading is called out".
3. **A tick that's typed after a space is a bullet.** For `Dish | Nuts | Soy⏎Satay | • | no`, the editor approved the list `Dish: Satay; Nuts: •; Soy: no`. Deleting the `•` left her approval standing, and it was released. The cell check did show a finding.
4. **Some signs can be dropped with no reviewer and no callout:** the minus in a list's `- £ 5`, the dot in a paragraph's `5 N • m`, and the bars in `|x| = 3` (the bars are settled).
5. **A table can lose all its cells with no reviewer, if it's still called a table** (settled). `Drug | Adult | Child⏎Aspirin | | 5 mg` to `Drug Adult Child⏎Aspirin 5 mg` was released by the manager alone, and no longer says whose dose it is.
6. **The notice can miss a clash.** A request on `118–19` isn't listed at `118` or `118-19` (settled). A freelancer isn't told of anyone else's, which is NOTES.md's open question.
7. **A very wide table runs off the printed sheet.** At an A4 sheet's width, 60 columns fitted and 80 didn't.
8. **Thousands of callouts make a screen slow.** A table of 200 rows with 1,600 changed cells opened in 5 seconds. Contrived passages of 10,000 characters took 28 to 42 seconds, and up to 22 for one key in the form.

## 2027-01-08, second review, of commit 566c69c
I read the code, and drove the built server and Chromium where the first review hadn't. The code hasn't changed since, so its three bugs are still open. These held up:
- Data saved by the first version (675a3e9) and by the last before the notice (6a5329a): sessions, stages, histories, the notice, and routing afresh at a revision.
- A data file that's cut short, damaged or missing, and a second server on the same folder. Each refuses to start, and says why. A linked folder works.
- Invitations through a mail relay that's down, a restart, and one refused address. Inviting an existing account again, and restarting with a disabled ADMIN_EMAIL.
- An unsaved revision that's reopened after a newer one was saved, and a revision that arrives while Release or Send back is open.
- Choosing among books with like titles or odd spaces, 10,000 characters through the form, and an editor's note from 120 findings.
- A history of 421 steps that grows while it's read, and a dropped footnote mark in a drafted list of 100 rows.

I didn't try `stet release` or a backup, and had no font for Indian scripts, Thai or Japanese.

### Bugs, worst first
Both are minor. I found no new way to a release that NOTES.md rules out.

**1. Searching the requests for "Ready to release" finds none.**
- Input: load the samples. As the manager, type `Ready to release` in the first screen's Search.
- Right answer: `Spring and neap ranges`, whose Stage says just that. The same box finds `In review`, `Sent back` and `Waiting`, so a manager would take no results to mean that nothing is ready.
- What it did: it said "No results", as it did for `release`, though `ready` found the row. `Approval cancelled` also missed a row that showed those words, and `cancelled` found it.

**2. A callout breaks up a symbol that's made of several characters.**
- Input: the paragraph `Sold in 🇬🇧 at 5`, replaced by `Sold in 🇮🇪 at 5`.
- Right answer: each figure shows its flag, as the key under it does (rule 11).
- What it did: the figures drew the letters `G B` and `I E`. A called-out `👩‍👩‍👧` was drawn as two pictures. The route and the key were right.

### Named gaps that could hurt, for the owner to decide
I saw each of these, and README.md or NOTES.md allows it. They're besides the first review's eight.
1. **A `•` that means something is dropped if it opens a table's line, even with `|` between the cells.**
   - A rating: `Heat | Dish⏎• mild | Korma⏎•• medium | Madras` is drafted as `• Heat: mild; Dish: Korma⏎• Heat: •• medium; Dish: Madras`, with no callout on the lost `•`, and "All cells match". Deleting that `•` from the table was released with no editor. With the two columns swapped, it goes to the editor.
   - A key: `Dish | Nuts⏎Satay | •⏎• contains nuts` lost its last `•`, and was released with no editor. In its draft, the key is drawn as one more item, "contains nuts".
2. **Joining two rows can give one a value that it never had, with no reviewer.** `Drug | Child⏎Aspirin |⏎Ibuprofen | 5 mg` to `Drug | Child⏎Aspirin Ibuprofen | 5 mg` had no callout, and was released by the manager alone. Line breaks are layout, and only columns are compared.
3. **A table in two parts is drafted under the first part's headings.** `Drug | Adult⏎A | 10 mg⏎Drug | Child⏎A | 2 mg` ends as `• Drug: A; Adult: 2 mg`, and "All cells match". README.md says that a second row of headings is an ordinary row, but the screen doesn't.
4. **A footnote that's deleted from the original too has no callout on the editor's screen.** Submit `Rye | 70 min*⏎* Cool first` to `Rye | 70 min`, and then revise the original to match. It still goes to the editor, and says that the original was changed. But the key says "No words lost", and **Show the first original** marks nothing. Only **Compare with** Revision 1 calls the footnote out.
5. **Nobody can close the request of a converter who has left.** Her sent-back request stayed open, and in its page's notice, after her account was disabled. A manager can't withdraw it (rule 8).
