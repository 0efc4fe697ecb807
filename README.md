# Whose Calculator Is This

A math department's loan list, which untangles the numbered calculators that students have swapped. It's a web page and its server, written in Stet.

Teachers paste in their class lists, and students join with the email address that's listed. On a check day, each student types in the number on the calculator in her bag, or a teacher does it for her. As the reports come in, teachers see who should hand what to whom, across all classes:

- **Circles,** which one exchange will fix. A teacher can have the students swap back, or accept the circle as the new assignment. Accept all does that for every circle on the board, apart from any that changes while its question is open.
- **Chains,** which lead to a calculator that nobody has reported, with the student to ask. Once its last student has answered, a teacher can accept a chain too, which puts that calculator on the missing list.
- **Conflicts,** where two students have reported the same number.

The **missing list** has every calculator that has been lost, until a teacher marks it Found or lets a student keep it. It can be printed and downloaded, and the board says when one has turned up.

Teachers can also look up a stray calculator, lend and take back calculators, and download the list. Before a return, they're told of any report that puts a calculator in doubt. NOTES.md has the rules.

## Good to know
- **The latest answer counts,** and that's the last to reach the server. So one that's held up on the network can replace one that was given after it.
- **A search** of a loan table matches each word in any column, so `period 2` also finds a student of period 1 who has #12. The Class filter is exact. A calculator's number can be typed as `11` or `#11`.
- **A search clears the ticks,** so mark the ticked rows as returned before you search again. A row that stops fitting the filters no longer counts as ticked either.
- **A loan table prints only the page that's on screen.** For all of the loan list, download it.
- **Two classmates, or two classes, can't be given the same name,** even in another case or with other spaces between its words. Other look-alikes aren't caught, such as a letter from another alphabet or an invisible character.
- **A change of role takes effect at one click,** with no question, even if it makes a student a department head.
- **A calculator's number** is a whole number from 1 to 999,999.
- **Up to 600 people an hour can create an account** from one network address, which a whole school may share.

## Pasting a class list
Each line has a name, and may have an email address and a calculator's number. Its cells are separated by commas, or by tabs if the list has any. Any kind of line break ends a line, including a word processor's soft ones: U+2028, U+2029, U+0085, a vertical tab and a form feed. A list of up to 200 students is added whole, or not at all. Its names can't have digits, so that a missing comma is noticed. Look at the preview before you add it, since there are three limits:

- **Every number is read as a calculator's.** So take out a column of row numbers or student IDs first.
- **Quotation marks** are ordinary characters in a cell that doesn't begin with one, spaces aside, so `Robert "Bobby" Lee` is added as it's typed. A cell that does begin with one has to be as a spreadsheet writes it, as in `"Lee, Robert ""Bobby"""`: with no space around it, on one line, and with the marks inside it doubled. Otherwise the list is refused, as it is for `"Bobby" Lee` or a ditto mark.
- **A heading** is skipped only if each of its cells is one of these column titles, in upper or lower case: Name, Student, Student name, First name, Last name, Full name, Email, E-mail, Email address, Calculator, Calculator number, Calculator #, Number and #. A line that has one of those beside anything else is refused. A heading with none of them, such as `Last,First,Calc`, is read as a student, so delete it first.

## Starting it

    ADMIN_EMAIL=you@example.com ADMIN_PASSWORD=… stet run --watch

Open http://127.0.0.1:8081 and sign in with those two settings, which make you the department head. Invite teachers from People. `stet run` prints the mail that it would send. It needs Node 22.15 or later.

A head gives out roles, and can demote or disable any other head. A teacher can invite students and disable them.

## What's proved and what's tested

    stet prove --thorough
    stet test --thorough --scripts

The tests of what's printed, of the missing list's table and download, and of the bar's links need Chromium.

**Proved,** of the server:
- **Finding mix-ups.** The circles, chains and conflicts that are found are exactly those that the saved loans and reports make. In a circle or a chain, each student has the next one's calculator, which no second student has reported. A chain gives the true reasons why it starts and ends where it does. No student is in two circles or chains. One who has reported another's calculator is always in one, unless that number is in a conflict.
- **Accepting a circle.** It's accepted if it's a whole circle, its loans and reports are still those that the teacher saw, and no second student has reported one of its numbers. Otherwise it's refused, and nothing changes. Once it's accepted, each of its students has on loan the calculator that she reported, and nobody else's number changes.
- **Accepting all of the circles.** Of the circles that the page sends, it accepts just those that would be accepted by themselves. A new report can leave a circle out, but never stops the rest. Each student in an accepted circle then has on loan the calculator that she reported. No other loan changes, and nor does any report or the missing list. Every calculator that was on loan still is, to one student.
- **Accepting a chain.** It's accepted if it's a whole chain of a kind that NOTES.md allows, and it's still as the teacher saw it. That covers its students' loans, reports and histories, and whether its last number is missing. Otherwise it's refused, and nothing changes. Once it's accepted:
  - Each of its students has on loan what she reported. Nobody else's number changes, and no report does.
  - The first student's old calculator is on the missing list under her name, and the one that the last student keeps is not. The rest of that list stays as it was.
  - Every calculator that was on loan or missing is exactly one of the two.
- **Swapping back.** It's recorded just for a whole circle, or a whole chain whose last student has no calculator, with the loans and reports that the teacher saw. Each student is then reported to have her own, except the first of a chain, who has none. It puts none of them in a conflict, and changes no loan, no history and nobody else's report.
- **Loans.** A teacher can lend a calculator just when it's neither on loan nor missing, and the student has no loan. A loan is ended only if it has the number that the teacher saw. Neither changes anyone else's number. Lending from a pasted list isn't proved, but the checks below apply to it.
- **History.** Lending a calculator, ending a loan, and accepting circles or a chain each give the student a line of history, with the right number and the right kind of change.
- **Ticks.** Mark as returned is refused just if a ticked student has a calculator that she didn't have when she was ticked. Otherwise the page is told to ask about every loan that the ticked students have, and about none that wasn't ticked.
- **Returns.** The server tells the page of every report that puts a calculator in doubt, and refuses a return unless the page sends them all back. If it does, and each loan is listed once and is as the teacher saw it, the return is accepted. It ends all of those loans, clears the reports of those calculators, and leaves every other report as it was.
- **The missing list.** Ending loans as lost puts those calculators on it, and ending them in any other way leaves it alone. Found takes that one calculator off it, and changes nothing else. The step that erases a student refuses one who has reported a missing calculator, and takes no number off the list. That Remove student and Delete class go through that step is only tested.
- **Reports.** An account is matched to the student who has its address on a class list. Her report is accepted just when it's for the latest check, and that check is open. A teacher can report for any student in the latest check, even once it has closed.
- **What a student can change.** She can't change a class, a class list, a loan, the history, the missing list or the check. She can change no report but her own, and that only while a check is open.
- **What a student can learn.** Of the records about students, she can open only her own. What her home screen is sent, and the reply to her report, are the same whatever another student's loan or report is, and whatever is on the missing list.

**Proved,** of the page: only one function downloads a file, and the text that's made for it begins with a byte-order mark. That the file has just that one mark, and the right rows, is only tested.

**Where the proofs stop:**
- **The rest of the page isn't proved,** and nor is the code that hands it the mix-ups. Above, "what the teacher saw" means what her page sent. It's only tested that this is what she chose and what the question showed, such as the rows that she ticked, the doubts before a return, or the circles for Accept all.
- **Saving isn't proved.** "Accepted" means that the server agrees to a change. It's only tested that the change then passes the checks below and is saved, and that a refused return or removal leaves nothing half done. The proofs trust Stet's store, and say nothing of a call that crashes.
- **Signing in and roles aren't proved.** The rules about students suppose that the server knows who is calling, and who is a teacher.
- **The proofs about mix-ups and ticks suppose sound data:** every loan and report is a listed student's, no number is on loan twice, and none is both on loan and missing. The checks below see to that.
- **A student can still guess** from what a teacher does to her own records. If her report is cleared, the calculator has probably been returned. If her history says that hers was written off, it went on the missing list.
- **A new screen for students isn't covered.** It could give something away by a count or a lookup, so it needs its own proof in src/privacy.stet.

**Checked on every change,** which isn't saved if it fails:
- Calculators are reassigned only in whole circles or chains, and none is on loan to two students.
- A calculator that's on loan or missing stays exactly one of the two, until it's recorded as returned, as a wrong number or as found.
- An entry on the missing list begins as its last borrower's loan ends, apart from the earlier losses that the list started with. It keeps its date, and names no student who has been removed.
- Each change to a loan adds exactly one line to its student's history. Each new line has the number that changed, and says truly whether it was lent, reassigned, passed on or ended. No line is edited, and one goes only with its student.
- Every loan and report is a listed student's, and every student is in a class. So no student or class is removed with a loan outstanding.
- No student is given a classmate's name, and no class is given another's. That spacing doesn't count when they're compared is only tested.
- Nobody can change an account's email address. Only a teacher can change someone else's account in any other way.

**Only tested:**
- That a report which changes and changes back counts as changed, even from one check to the next.
- Which chains the board offers to accept, and the numbers in Accept all's question and in its message.
- Which students a conflict names, each student's status, and the teacher and the time on a line of history.
- That a loan can be ended as lost or as a wrong number at all, and that one which another student has reported can't be marked as lost.
- What the missing list, Look up and the board say of a missing calculator, and that Found is refused just when its entry has changed.
- Which earlier losses the missing list starts with. That's tried on drawn histories, and on a folder that the earlier program saved.
- That twins which an earlier version saved can still be used and renamed. That's tried on a folder that it saved.
- That a pasted list loses no student, keeps a name's quotation marks and is read the same way with any line breaks, and that removing a student or a class erases only what the teacher saw.
- Class lists, accounts and roles, which reports are cleared by a new check or by a change to a loan other than a return, and that nothing else on the server tells a student about another's loan or report.
- A whole check day, with restarts, against the plain model in src/model.tests.
- Races. Any three of eight calls that compete for a circle are made in every order, 512 in all, and compared with that model. Four at once are tried in about 500 runs, and have to end as they would in some order. Seven calls that compete for a chain are tried in the same two ways, in 343 orders, and so are six that compete with Accept all for two circles, in 216. Two smaller races get about 200 runs each.
- Everything else on the page and on paper, such as what a search finds, and what happens with old screens, lost replies and crashes.
- A circle and a chain of 2,000 students, 1,000 swaps accepted at once, a return of 2,000 calculators in doubt, and a missing list of 2,000, on the built server.

## Reading the code

Begin with src/tangle.stet, which finds the mix-ups, and src/settling.stet, which settles them. The missing list is in src/missing.stet. The data is in src/rows.stet and src/state.stet, its rules are there and in src/rules.stet, and src/access.stet says who may see it. The claims' terms are in src/tangle_terms.stet and src/facts.stet, and their lemmas in src/proofs/. The page starts in site/src/app.stet. After changing a saved type, run `stet accept`.

The page uses Stet's look, data_table, dialog, toasts, tabs, menus and icons. It leaves out:
- combobox, since a department's classes fit in a plain select.
- uploads, since a class list is pasted and no file is kept.
- tooltips and shortcuts, since the actions are labeled in words, and are often used on a phone.

## Putting it online
Stet's pages are experimental.

For a hosting service, run `stet release --verify --target x86_64-linux-gnu` and then `stet deploy docker`, which adds a Dockerfile and out/backup. Ship everything in out/, and give it these settings. `stet doc DEPLOY BACKUPS` has the rest.
- HOST=0.0.0.0 serves other machines, and PORT is 8080 by default. HOSTS lists the names that people call it by, separated by commas, such as notes.example.com or a router's nas.lan or nas.fritz.box. The server refuses any other, apart from an address or a local name such as localhost.
- STET_BEHIND_PROXY=https says that a proxy in front of it handles TLS. With no proxy, as on a local network, set it to `none`. Passwords and cookies then travel unencrypted.
- DATA is the folder that it saves in, which has to be on a disk that lasts. After the first start, set DATA_THERE=1, so that it won't start empty if that disk is missing. Back it up with `out/backup --from FOLDER --to NEW_FOLDER`, and never with cp.
- ADMIN_EMAIL and ADMIN_PASSWORD add a department head. Use an address that's yours, since its mail can reset the password. If no head can sign in, a new address adds another.
- SMTP is the mail relay's HOST:PORT, and SMTP_LOGIN is user:password@HOST if it needs a login. MAIL_FROM is the sender's address, and SITE_URL is where a mail's links lead.

The first start on data from before the missing list adds the calculators that had been written off. The earlier program then refuses that data, so take a backup first if you may want to go back.
