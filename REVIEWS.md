# Reviews

## 2027-01-08, at commit 1495840
Three small bugs were found. None is in Accept all, in finding or settling mix-ups, or in who may see what.

### What was tried
All of this was on the built server, with its page in Chromium, apart from a few scenes with late requests.
- About 13,000 random steps against a separately written model: reports, loans, returns, losses, Found, removals, new checks, every way of settling a mix-up, and 28 kills. Loans, reports, circles, conflicts, the missing list and the length of one student's history were compared after each step, and always agreed.
- Accept all with a changed report, a new check, a double click, a restart and a long outage, after leaving the board, six times at once, repeated after a restart, and with 1,000 swaps on the page (under 3 s).
- A visitor and a student at teachers' calls, a student at their screens, 600 students joining from one address, 180 reporting together, and a second server on the same data.
- Questions and ticks left open while a colleague changes things, about 50 unusual class lists, both downloads, a phone's width, and printing to PDF, up to a missing list of 1,380.

### Bugs, worst first
1. **Mark as returned skips a ticked student who was lent her calculator after the tick.**
   - Input: Ann has no loan. In the loan list, tick Ann, lend her #21 from her row, and press Mark as returned. Or tick all four of her class, and have a colleague lend her #21 before you press it.
   - Right answer: her row is ticked and shows #21, so either ask about #21 too, or refuse because a loan has changed, as it does when a ticked student's number changes. NOTES.md says that a return ends all of the loans that the teacher chose, or none.
   - What it did: with Ann alone, it said "None of those students has a calculator on loan", which is false. With the class, it asked "Mark 3 calculators as returned?", returned the other three, and cleared the ticks. #21 stayed on loan, and only the count hinted at that.
2. **Both downloads garble accented names for Excel.**
   - Input: add `Ana Díaz, 42`, mark #42 as lost, and download the loan list and the missing list.
   - Right answer: files in which a spreadsheet shows "Ana Díaz". The download is the record that teachers are told to keep before a new check.
   - What it did: both files are UTF-8 with no byte-order mark. `stet doc csv.Writer.for_people` says that Excel then shows such letters incorrectly, and read as Windows-1252, the name begins "Ana DÃ". The files' bytes were checked, but there was no Excel to open them in.
3. **A pasted list runs students together if its lines end in soft line breaks.**
   - Input: paste `Ivy Lee`, `Jo Chan` and `Kim Diaz`, with U+2028 between them, or a vertical tab. Some word processors use those for a line break within a paragraph. A form feed and U+0085 do the same when sent straight to the server.
   - Right answer: three students, or a refusal. NOTES.md says that no student on a pasted list is run together with another.
   - What it did: it added one student, with all three names and the breaks in her name. The preview does show her as one.

### For the owner to decide
- **Should a printed loan list have every row?** It has only the page that's on screen, so a class of 30 prints as 25 students and "1–25 of 30". A page holds at most 100, so a department of 180 can't be printed in one go. The missing list and the board print whole.
- **Should an answer that's held up on the network replace a later one?** Ann sends 12, which takes 10 s to arrive, and meanwhile her teacher records 11. Her report ends up as 12, and the teacher isn't told. NOTES.md says that the latest answer counts, and today that's the last to arrive.
- **Should a pasted list be stricter about what it guesses?** Each of these is added with no warning but the preview:
  - `Last,First,Calc` becomes a student called "Last First Calc", as README.md warns.
  - `Ann Lee, Bo Chan, Cy Diaz` on one line, or names in two columns side by side, become one student a line.
  - A column of row numbers headed `#` lends calculators #1, #2 and so on.
