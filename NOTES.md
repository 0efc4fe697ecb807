# Notes

## Open questions
There are none.

## Rules that must always hold

### Who may see and do what
- **A visitor** can only sign in, create an account or reset a password.
- **A student** sees her own class, loan, report and history, and nothing about any other student. So she isn't told whose calculator she has. She learns nothing about the missing list, and reporting a missing number looks like reporting any other that isn't hers. She changes only her own report, and only while a check is open.
- **An account is a student's** if a teacher has put its confirmed email address on a class list. Any other account sees nothing, and can't report.
- **A teacher** sees every class, and may act in any. Only teachers change classes, class lists, loans, the missing list and check days, or report for someone else.
- **A department head** is a teacher who also gives out roles.

### Calculators
- No calculator is on loan to two students, and no student has two on loan.
- Accepting a circle reassigns all of its calculators together, or none. Each student gets the one that she reported.
- Accepting a circle is refused if any of its reports has changed since the teacher saw it, even if it has changed back.
- Accept all gives each student of an accepted circle the same loan, and the same one line of history, as accepting that circle by itself would. It changes no other loan, no report, and nothing on the missing list.
- Accept all never fails because a report has come in. It leaves out just the circles that would be refused by themselves, and accepts none that its question didn't count.
- A number that two students report is shown as a conflict, and joins no circle.
- Accepting a chain changes all of its loans and the missing list together, or nothing, and only for a whole chain that's as the teacher saw it.
- No calculator drops out of sight. One that's on loan or missing stays exactly one of the two, until a teacher records it as returned, found or a wrong number.
- No calculator in doubt is recorded as returned unless the teacher was shown every report that puts it in doubt. It's *in doubt* if a student other than its borrower has reported it, or if its borrower has reported another number, or none, whether the check is open or closed.
- A return ends all of the loans that the teacher chose, or none. In a table, those are the loans of every ticked student whose row shows one when she presses the button, apart from doubtful ones that she leaves out.
- A return is never refused if the chosen students' loans, and the reports that bear on them, are as she saw them.
- Every change to a loan is written in that student's history, as one line with its number and its kind, and no other line is added. A line of history is never edited, and goes only when the student is removed.
- A student who has a calculator on loan can't be removed, and nor can her class.
- Removing a student or a class erases only what the teacher saw. It's refused if a student's details, reported number or history have changed since, or if anyone has joined or left that class.

### Class lists
- No student on a pasted list is left out or run together with another.
- A pasted list gives the same students, or is refused just the same, whichever kinds of line break it has.
- No change gives two classmates, or two classes, names that differ only in how their words are spaced apart.

## Other rules
- There is one check at a time, for the whole department. Starting one clears the reports of the last.
- Closing a check stops students from reporting. Teachers can still record answers and settle mix-ups.
- A student can report that she has no calculator. Any number is taken, even one that isn't on loan.
- A student's latest answer counts, whether she or a teacher gave it. That's the last to reach the server. Giving the same answer again isn't a change.
- Only reports that bear on a circle stop it from being accepted: one of its students', or a newcomer's report of one of its numbers, for as long as that stands.
- A chain can be marked as handed over if its last student has no calculator, which leaves its first student with none.
- A loan ends as returned, as lost or as a wrong number. The first two also clear any report of that calculator. One that another student has reported can't be marked as lost.
- If a ticked student has a calculator that she didn't have when she was ticked, even one that her row doesn't show yet, Mark as returned says that a loan has changed. It asks nothing, returns nothing and clears the ticks. A ticked student who had no loan and has none now is passed over, and so is one who is lent a calculator while the question is open.
- A row that leaves the table, as when it stops fitting the filters, no longer counts as ticked.
- Before a return, the question names each calculator in doubt, with the reports, their students and their classes. The teacher can cancel, return only the others, or say that she has the doubtful ones in her hand too, which is never the default. One that she leaves out keeps its loan and its reports.
- Only a doubt that she wasn't shown stops a return. A report that has been withdrawn doesn't, and nor does one that has changed and changed back.
- Lending a calculator to a student who had reported having none asks her to report again. Lending one leaves another student's report of it.
- A line of history has only the teacher's name, so it doesn't tell apart two teachers of one name.
- A student who has reported someone else's calculator, or a missing one, can't be removed, and nor can her class. Removing a student erases all of her history, even of a calculator that she lost, and leaves her account.
- A pasted list of up to 200 students is added whole, or not at all. Its names can't have digits, so that a missing comma is noticed.
- A pasted line is skipped only if it's nothing but column titles, such as Name or Email. One that has such a title beside anything else is refused, and so is one whose quotation marks run on to the next line.
- In a loan table, searching for #11 finds each row that shows #11, or a longer number that begins so, and no row that 11 doesn't find. A # with no number after it is searched for as it's typed.
- Each download is CSV in UTF-8, and begins with one byte-order mark, for Excel.
- The printed board names its class, or says All classes, and says which list it is. A printed table says how it's filtered.
- Up to 600 people an hour can create an account from one network address, which a whole school may share.
- A student is in one class, and no two students share an email address.
- A name is refused if a classmate, or another class, has it, whether it's added, changed or moved to that class. Case doesn't count, and any run of white space counts as one space. A name is saved with its own spacing.
- Twins that an earlier version saved keep their names and loans, and their other details can be edited. A new name for one has to differ from the other's by more than its spacing.
- A calculator's number is a whole number from 1 to 999,999.

### Accepting all of the circles
- Accept all comes above the circles when the board lists two or more, whether the check is open or closed. It isn't printed.
- It's about the circles that the board listed, for one class or for all, when the button was pressed. One that forms while the question is open stays on the board.
- The question has no names. It counts the circles and their students, and for one class, those who are in other classes, if any are.
- The message counts the circles that were accepted and the calculators that were reassigned. If any circles were left out, because they had changed or someone had settled them, it counts those too, and stays until it's dismissed.

### Accepting a chain
- A chain, even of one student, can be accepted if its last student has reported having none, or has alone reported a number that isn't on loan. It can't if its first student's calculator is in a conflict.
- Each student who reported a number then has it on loan, and one who reported none has no loan. The first student's old calculator, if she had one, goes on the missing list. Reports stay as they are.
- Each student's line of history names no other student. It says that she kept one in place of another, or borrowed one, or that hers was passed on. For a lone student who has none, it says that hers was written off as lost.
- First, a question says who keeps what, who is left with none, and what goes missing or stops being missing. It says how many students the whole check is waiting for, whichever class the board shows. It warns that a number which is neither on loan nor missing may be misread.
- It's refused if any of the chain's loans or reports has changed since the teacher saw it, even if it has changed back. It's also refused if it's no longer that whole chain, or its last number has joined or left the missing list. Nothing else stops it.

### The missing list
- Teachers can print and download it, in number order. An entry has the date, the last borrower and the class that she's in now, and anyone who has reported it in the latest check.
- A calculator joins it by an accepted chain, or when its loan ends as lost. It stays through new checks. If its last borrower is removed, her name and class go, and the number and date stay.
- One that was written off before there was a list is on it, with that date, if that was the number's latest line of history. A removed student's lines are gone, so they don't count either way.
- It leaves when a teacher marks it Found, or accepts a chain whose last student has it. Until then it can't be lent, by hand or in a pasted list, and the refusal says that it's missing.
- Found changes no loan, history or report. It's refused if anything in that entry has changed since the teacher saw it, including who has reported it, or if it has left the list and come back.
- Look up says that it's missing, and since when. When a student reports it, the board says that it has turned up, and who has it. One class's board says so if she or its last borrower is in that class.
