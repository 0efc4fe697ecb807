# Reviews
The five bugs that these reviews found have been fixed, and the owner has decided that all of their questions stand as built.

## 2027-01-08, at commit 1495840
Three small bugs were found. None is in Accept all, in finding or settling mix-ups, or in who may see what.

### What was tried
All of this was on the built server, with its page in Chromium, apart from a few scenes with late requests.
- About 13,000 random steps against a separately written model: reports, loans, returns, losses, Found, removals, new checks, every way of settling a mix-up, and 28 kills. Loans, reports, circles, conflicts, the missing list and the length of one student's history were compared after each step, and always agreed.
- Accept all with a changed report, a new check, a double click, a restart and a long outage, after leaving the board, six times at once, repeated after a restart, and with 1,000 swaps on the page (under 3 s).
- A visitor and a student at teachers' calls, a student at their screens, 600 students joining from one address, 180 reporting together, and a second server on the same data.
- Questions and ticks left open while a colleague changes things, about 50 unusual class lists, both downloads, a phone's width, and printing to PDF, up to a missing list of 1,380.

### Bugs, worst first
1. **Mark as returned skips a ticked student who was lent her calculator after the tick.**
   - Input: Ann has no loan. In the loan list, tick Ann, lend her #21 from her row, and press Mark as returned. Or tick all four of her class, and have a colleague lend her #21 before you press it.
   - Right answer: her row is ticked and shows #21, so either ask about #21 too, or refuse because a loan has changed, as it does when a ticked student's number changes. NOTES.md says that a return ends all of the loans that the teacher chose, or none.
   - What it did: with Ann alone, it said "None of those students has a calculator on loan", which is false. With the class, it asked "Mark 3 calculators as returned?", returned the other three, and cleared the ticks. #21 stayed on loan, and only the count hinted at that.
2. **Both downloads garble accented names for Excel.**
   - Input: add `Ana Díaz, 42`, mark #42 as lost, and download the loan list and the missing list.
   - Right answer: files in which a spreadsheet shows "Ana Díaz". The download is the record that teachers are told to keep before a new check.
   - What it did: both files are UTF-8 with no byte-order mark. `stet doc csv.Writer.for_people` says that Excel then shows such letters incorrectly, and read as Windows-1252, the name begins "Ana DÃ". The files' bytes were checked, but there was no Excel to open them in.
3. **A pasted list runs students together if its lines end in soft line breaks.**
   - Input: paste `Ivy Lee`, `Jo Chan` and `Kim Diaz`, with U+2028 between them, or a vertical tab. Some word processors use those for a line break within a paragraph. A form feed and U+0085 do the same when sent straight to the server.
   - Right answer: three students, or a refusal. NOTES.md says that no student on a pasted list is run together with another.
   - What it did: it added one student, with all three names and the breaks in her name. The preview does show her as one.

### For the owner to decide
- **Should a printed loan list have every row?** It has only the page that's on screen, so a class of 30 prints as 25 students and "1–25 of 30". A page holds at most 100, so a department of 180 can't be printed in one go. The missing list and the board print whole.
- **Should an answer that's held up on the network replace a later one?** Ann sends 12, which takes 10 s to arrive, and meanwhile her teacher records 11. Her report ends up as 12, and the teacher isn't told. NOTES.md says that the latest answer counts, and today that's the last to arrive.
- **Should a pasted list be stricter about what it guesses?** Each of these is added with no warning but the preview:
  - `Last,First,Calc` becomes a student called "Last First Calc", as README.md warns.
  - `Ann Lee, Bo Chan, Cy Diaz` on one line, or names in two columns side by side, become one student a line.
  - A column of row numbers headed `#` lends calculators #1, #2 and so on.

## 2027-01-08, a second review, at commit 86855f9
This looked where the first didn't, and found two more small bugs. Neither loses a saved record or shows one to the wrong person. The code hasn't changed since the first review, so its three bugs stand.

### What was tried
All of this was on the built server, with its page in Chromium.
- Accounts: addresses in mixed case or with stray marks, invitations that are repeated, withdrawn or sent to a member, joining while invited or disabled, a role changed under an open screen, and two heads demoting each other at once, 100 times. One was always left.
- A shared computer: signing out with a second tab open, Back after signing out, and a student signing in after a teacher. Also ten tabs over plain HTTP.
- The keypad with double clicks and quick taps, and two answers from one page while it's slow or offline.
- The loan list's search, sorting and filters, odd numbers in Lend, rows that move under half-typed text, and editing a student before her form has loaded.
- A class list left half typed, sent during a restart, or meant for a class that's deleted meanwhile.
- Dates in two time zones a day apart, a circle of 30 on a phone, and printing in dark mode, with a search, and with long names and addresses.
- The store's files cut short, emptied or with a bit changed, and its folder missing or behind a link. The server either had every loan and report, or refused to start.

`stet release` passes. Its `--verify` and `stet deploy docker` need tools that weren't installed, so README.md's Dockerfile and backup are untried.

### Bugs, worst first
1. **Two classmates, or two classes, can share a name if a space inside it differs.**
   - Input: add `Ann Lee` to a class, and then add her again with two spaces between the words, or with a no-break space, as text from a web page may have. Or add `Algebra 1, period 1`, and then add it again with two spaces after the comma.
   - Right answer: a refusal, as there is for `ann lee`. NOTES.md says that no two classmates share a name, and nor do two classes. For a list of names alone, that's all that stops it from being added twice.
   - What it did: it added them all. The class had three rows that each read "Ann Lee", and Classes had two tiles that each read "Algebra 1, period 1".
2. **The loan list's search doesn't find a calculator's number as the list writes it.**
   - Input: lend Ann #11, and search the loan list for `#11`.
   - Right answer: Ann's row, which shows "#11". Look up takes `#11`, and so does a pasted list.
   - What it did: it said "No results", as if nobody had that calculator. Searching for `11` finds her.

### For the owner to decide
- **Should making someone a department head ask first?** In People, "Make a department head" is just above "Disable", and takes effect at one click, even for a student. She can then see every student's records, and demote the head who slipped.
- **Should ticks outlast a search?** A teacher with a box of calculators searches for Ann and ticks her, and then does the same for Bo and Cy. Each search clears the earlier tick, so Mark as returned asks about only one calculator. Only the counts show that.
- **Should searching for a class's name find just that class?** Each word is matched in any column, so `Algebra 1, period 2` also lists Bo of period 1, who has #12. Selecting all of those rows would take him in, and the plain question before a return names nobody. The Class filter is exact.
- **Should a typed class list survive a slip?** Escape, or a click beside Add students' dialog, closes it and discards the list, with no question.
- **Should a Record dialog close when a colleague starts a new check?** It stays open, and its answer is saved in the new check, which the dialog doesn't mention.
- **Are 60 password resets an hour enough for a school?** The 61st request from one network address is refused with "Try again later", though 600 may join from it. That could be reached on a check day months after students last signed in, since a session lasts 30 days. A teacher can still report for them.
