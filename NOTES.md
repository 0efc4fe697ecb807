# Notes

## Rules that must always hold

### Who may see and do what
- **A visitor** can only sign in, create an account or reset a password.
- **An account is a student's** if a teacher has put its confirmed email address on a class list. Any other account sees nothing, and can't report.
- **A student** sees her own class, loan, report and history, and nothing about any other student or the missing list. So she isn't told whose calculator she has, and reporting a missing number looks like reporting any other that isn't hers. She changes only her own report, and only while a check is open.
- **A teacher** sees every class, and may act in any. Only teachers change classes, class lists, loans, the missing list and check days, or report for someone else.
- **A department head** is a teacher who also gives out roles.

### Loans
- No calculator is on loan to two students, and no student has two on loan.
- No calculator drops out of sight. One that's on loan or missing stays exactly one of the two, until a teacher records it as returned, found or a wrong number.
- Every change to a loan is written in that student's history, as one line with its number and its kind, and no other line is added. A line names no other student, is never edited, and goes only when the student is removed.

### Mix-ups
- A number that two students report is shown as a conflict, and joins no circle.
- **Accepting a circle** gives each of its students the calculator that she reported, all together or not at all. It's refused if one of their reports has changed since the teacher saw it, even if it has changed back, or for as long as a newcomer's report of one of its numbers stands. No other report stops it.
- **Accept all** is about the circles that the board listed, for one class or for all, when the button was pressed, and accepts no others. It leaves out just those that would be refused by themselves, so it never fails because a report has come in. The rest get the same loans and lines of history as they would one at a time, and nothing else changes.
- **Accepting a chain** gives each of its students on loan just what she reported, and puts the first student's old calculator, if she had one, on the missing list. It does all of that or nothing, and changes no report. It's refused if any of the chain's loans or reports has changed since the teacher saw it, even if it has changed back, if it's no longer that whole chain, or if its last number has joined or left the missing list. Nothing else stops it.

### Returns
- A return ends all of the loans that the teacher chose, or none. In a table, those are the loans that the ticked students have when she presses Mark as returned, apart from doubtful ones that she leaves out. If one of them has a calculator that she didn't have when she was ticked, even one that her row doesn't show yet, the teacher is told at once that a loan has changed, and the ticks are cleared.
- No calculator in doubt is recorded as returned unless the teacher was shown every report that puts it in doubt, with its student and her class. It's *in doubt* if a student other than its borrower has reported it, or if its borrower has reported another number, or none, whether the check is open or closed. The teacher can cancel, return only the others, or say that she has the doubtful ones in her hand too, which is never the default. One that she leaves out keeps its loan and its reports.
- Only a chosen student's loan that isn't as the teacher saw it, or a doubt that she wasn't shown, stops a return. A report that has been withdrawn doesn't, and nor does one that has changed and changed back.

### Students and classes
- No student on a pasted list is left out or run together with another. A list gives the same students, or is refused just the same, whichever kinds of line break it has.
- No student is added, renamed or moved so that she has a classmate's name, and no class is given another's. Case doesn't count, and any run of white space counts as one space, though a name is saved with its own spacing. Twins that an earlier version saved keep their names and loans, and their other details can be edited.
- A student can't be removed, and nor can her class, while she has a calculator on loan, or has reported someone else's or a missing one.
- Removing a student or a class erases only what the teacher saw. It's refused if a student's details, reported number or history have changed since, or if anyone has joined or left that class.

## Other rules

### Checks and reports
- There is one check at a time, for the whole department. Starting one clears the reports of the last. Once it's closed, teachers can still record answers and settle mix-ups.
- A student can report any number, even one that isn't on loan, or that she has no calculator. Giving the same answer again isn't a change.
- Lending a calculator to a student who had reported having none asks her to report again.
- A loan ends as returned, as lost or as a wrong number. The first two also clear any report of that calculator. One that another student has reported can't be marked as lost.

### The board
- Accept all comes above the circles when two or more are listed, and isn't printed. Its question names nobody, and counts the circles, their students and, for one class, any who are in other classes. Its message counts the circles accepted and the calculators reassigned. If any circles were left out, it counts those too, and stays until it's dismissed.
- A chain can be marked as handed over if its last student has no calculator, which leaves its first student with none.
- A chain, even of one student, can be accepted if its last student has reported having none, or has alone reported a number that isn't on loan. It can't if its first student's calculator is in a conflict.
- The question about a chain says who keeps what, who is left with none, and what goes missing or stops being missing. It says how many students the whole check is waiting for, whichever class the board shows, and warns that a number which is neither on loan nor missing may be misread.
- After a chain, a student's history says that she kept one in place of another, or borrowed one, or that hers was passed on. For a lone student who has none, it says that hers was written off as lost.

### The missing list
- It's in number order. An entry has the date, the last borrower and the class that she's in now, and anyone who has reported it in the latest check. If its last borrower is removed, her name and class go, and the number and date stay.
- A calculator also joins it when its loan ends as lost. One that was written off before there was a list is on it, with that date, if that was the latest line about its number in a remaining student's history.
- It leaves only when a teacher marks it Found, or accepts a chain whose last student has it. Until then it can't be lent, by hand or in a pasted list, and the refusal says that it's missing.
- Found changes nothing but that entry. It's refused if anything in the entry has changed since the teacher saw it, including who has reported it, or if it has left the list and come back.
- Look up says that it's missing, and since when. When a student reports it, the board says that it has turned up, and who has it. One class's board says so if she or its last borrower is in that class.

### Lists and paper
- A student is in one class, and no two students share an email address.
- Removing a student erases all of her history, even of a calculator that she lost, and leaves her account.
- In a loan table, searching for #11 finds each row that shows #11, or a longer number that begins so, and no row that 11 doesn't find. A # with no number after it is searched for as it's typed.
- Each download is CSV in UTF-8, and begins with one byte-order mark, for Excel.
- The printed board names its class, or says All classes, and says which list it is. A printed table says how it's filtered.
