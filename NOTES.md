# Notes

## Open questions
There are none.

## Rules that must always hold

### Who may see and do what
- **A visitor** can only sign in, create an account or reset a password.
- **A student** sees her own class, loan, report and history, and nothing about any other student. So she isn't told whose calculator she has. She changes only her own report, and only while a check is open.
- **An account is a student's** if a teacher has put its confirmed email address on a class list. Any other account sees nothing, and can't report.
- **A teacher** sees every class, and may act in any. Only teachers change classes, class lists, loans and check days, or report for someone else.
- **A department head** is a teacher who also gives out roles.

### Calculators
- No calculator is on loan to two students, and no student has two on loan.
- Accepting a circle reassigns all of its calculators together, or none. Each student gets the one that she reported.
- Accepting a circle is refused if any of its reports has changed since the teacher saw it, even if it has changed back.
- A number that two students report is shown as a conflict, and joins no circle.
- No calculator in doubt is recorded as returned unless the teacher was shown every report that puts it in doubt. It's *in doubt* if a student other than its borrower has reported it, or if its borrower has reported another number, or none, whether the check is open or closed.
- A return ends all of the loans that the teacher chose, or none. It's never refused if those loans and the reports that bear on them are as she saw them.
- Every change to a loan is written in that student's history, as one line with its number and its kind, and no other line is added. A line of history is never edited, and goes only when the student is removed.
- A student who has a calculator on loan can't be removed, and nor can her class.
- Removing a student or a class erases only what the teacher saw. It's refused if a student's details, reported number or history have changed since, or if anyone has joined or left that class.

### Class lists
- No student on a pasted list is left out or run together with another.

## Other rules
- There is one check at a time, for the whole department. Starting one clears the reports of the last.
- Closing a check stops students from reporting. Teachers can still record answers and settle mix-ups.
- A student can report that she has no calculator. Any number is taken, even one that isn't on loan.
- A student's latest answer counts, whether she or a teacher gave it. Giving the same answer again isn't a change.
- Only reports that bear on a circle stop it from being accepted: one of its students', or a newcomer's report of one of its numbers, for as long as that stands.
- A chain can't be accepted. It can be marked as handed over if its last student has no calculator, which leaves its first student with none.
- A loan ends as returned, as lost or as a wrong number. The first two also clear any report of that calculator. One that another student has reported can't be marked as lost.
- Before a return, the question names each calculator in doubt, with the reports, their students and their classes. The teacher can cancel, return only the others, or say that she has the doubtful ones in her hand too, which is never the default. One that she leaves out keeps its loan and its reports.
- Only a doubt that she wasn't shown stops a return. A report that has been withdrawn doesn't, and nor does one that has changed and changed back.
- Lending a calculator to a student who had reported having none asks her to report again. Lending one leaves another student's report of it.
- A line of history has only the teacher's name, so it doesn't tell apart two teachers of one name.
- A student who has reported someone else's calculator can't be removed. Removing a student erases all of her history, even of a calculator that she lost, and leaves her account.
- A pasted list of up to 200 students is added whole, or not at all. Its names can't have digits, so that a missing comma is noticed.
- A pasted line is skipped only if it's nothing but column titles, such as Name or Email. One that has such a title beside anything else is refused, and so is one whose quotation marks run on to the next line.
- The printed board names its class, or says All classes, and says which list it is. A printed table says how it's filtered.
- Up to 600 people an hour can create an account from one network address, which a whole school may share.
- A student is in one class. No two students share an email address, no two classmates share a name, and nor do two classes.
- A calculator's number is a whole number from 1 to 999,999.
