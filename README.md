# Whose Calculator Is This

This is a math department's loan list, which untangles the numbered calculators that students have swapped. It's a web page and its server, written in Stet.

On a check day, each student types in the number on the calculator in her bag, or a teacher does it for her. The board then shows teachers who should hand what to whom, across all classes. It finds three kinds of mix-up:

- **A circle** is a group of students who all have each other's calculators. They can swap back, or a teacher can accept the circle as the new assignment. Accept all does that for every circle on the board.
- **A chain** leads to a calculator that nobody has reported, and the board says whom to ask. Once its last student has answered, a teacher can accept the chain, which puts that calculator on the missing list.
- **A conflict** is a number that two students have reported.

Teachers can also lend and take back calculators, look up a stray one, and print or download the loan list and the missing list. Students see only their own loans. NOTES.md has the rules.

## Starting it
You need Stet, and Node 22.15 or later. Run this in the project's folder:

    ADMIN_EMAIL=you@example.com ADMIN_PASSWORD=change-this-password stet run --watch

Open http://127.0.0.1:8081 and sign in with that address and password, which make you the department head. While you're trying it, the server prints any mail that it would send.

## A first check day
1. Go to **Classes** and press **Add a class**. Call it Period 1, fill in its teacher, and press **Add class**.
2. Press **Add students**, paste this list, and press **Add to the class**. Each student now has that calculator on loan.

   ```
   Ann, ann@example.com, 11
   Bo, bo@example.com, 12
   Cy, cy@example.com, 13
   Di, di@example.com, 14
   ```

3. Go to **Check day**, press **Start a check**, and then press **Start**.
4. Open the **Waiting** tab. Press **Record** beside each student, and save 12 for Ann, 13 for Bo, 11 for Cy and 14 for Di.
5. Open the **Circles** tab, which shows "A circle of 3". It says that Ann hands #12 to Bo, Bo hands #13 to Cy, and Cy hands #11 to Ann. Di has her own, so she isn't in it.
6. To let them keep what they have, press **Accept as the new assignment**, and then **Reassign**.
7. Go to **Loan list**. Ann now has #12 on loan, Bo has #13 and Cy has #11, and Di still has #14.

On a real check day, students answer for themselves. Each creates an account with the address on her class list, and then types her number on the first screen.

Invite other teachers from **People**. A teacher can invite students and disable them. A department head also gives out roles, and can demote or disable any other head.

## Good to know
- **The latest answer counts,** and that's the last to reach the server. So one that's held up on the network can replace one that was given after it.
- **A search** of a loan table matches each word in any column, so `period 2` also finds a student of period 1 who has #12. The Class filter is exact. A calculator's number can be typed as `11` or `#11`.
- **A search clears the ticks,** so mark the ticked rows as returned before you search again. A row that stops fitting the filters no longer counts as ticked either.
- **A loan table prints only the page that's on screen.** For all of the loan list, download it.
- **Two classmates, or two classes, can't be given the same name,** even in another case or with other spaces between its words. Other look-alikes aren't caught, such as a letter from another alphabet or an invisible character.
- **A change of role takes effect at one click,** with no question, even if it makes a student a department head.
- **A calculator's number** is a whole number from 1 to 999,999.
- **Up to 600 people an hour can create an account** from one network address, which a whole school may share.

## Pasting a class list
Each line has a name, and may have an email address and a calculator's number. Its cells are separated by commas, or by tabs if the list has any. Any kind of line break ends a line, including a word processor's soft ones: U+2028, U+2029, U+0085, a vertical tab and a form feed. A list of up to 200 students is added whole, or not at all. Its names can't have digits, so that a missing comma is noticed. Look at the preview before you add it, since the list is read in these ways:

- **Every number is read as a calculator's.** So take out a column of row numbers or student IDs first.
- **Each line is one student.** Names in several cells of a line are joined, as a first and a last name would be.
- **Quotation marks** are ordinary characters in a cell that doesn't begin with one, spaces aside, so `Robert "Bobby" Lee` is added as it's typed. A cell that does begin with one has to be as a spreadsheet writes it, as in `"Lee, Robert ""Bobby"""`: with no space around it, on one line, and with the marks inside it doubled. Otherwise the list is refused, as it is for `"Bobby" Lee` or a ditto mark.
- **A heading** is skipped only if each of its cells is one of these column titles, in upper or lower case: Name, Student, Student name, First name, Last name, Full name, Email, E-mail, Email address, Calculator, Calculator number, Calculator #, Number and #. A line that has one of those beside anything else is refused. A heading with none of them, such as `Last,First,Calc`, is read as a student, so delete it first.

## What's proved and what's tested
These two commands prove the claims and run the tests. Some of the tests need Chromium.

    stet prove --thorough
    stet test --thorough --scripts

**These things are proved** of the server, for every input:
- The circles, chains and conflicts that it finds are exactly those that the saved loans and reports make, and no student is in two circles or chains.
- A circle, or a chain of a kind that can be accepted, is accepted just when it's whole and as the teacher saw it. Each of its students then has on loan what she reported, nobody else's number changes, and no calculator is lent twice. A chain's first calculator joins the missing list, and the one that its last student keeps leaves it.
- Accept all accepts just those of the circles sent that would be accepted by themselves, and no report makes it fail.
- Swapping back is recorded only for a whole circle or chain as the teacher saw it, and changes only its students' reports.
- A calculator is lent by hand just when it's neither on loan nor missing, and the student has no loan. A loan is ended only if it has the number that the teacher saw. Lending by hand, ending a loan and accepting a mix-up each write a line of history with the right number and kind of change.
- No ticked student's calculator is left out of the question before a return, and none is returned unless the teacher saw every report that puts it in doubt.
- A loan that ends as lost goes on the missing list, and Found takes just that calculator off it.
- A student can't change a class, a class list, a loan, the history, the missing list or the check. She can change only her own report, while the check is open. She can open no other student's records. Her home screen and the reply to her report don't depend on anyone else's loan or report, or on the missing list.

Of the page, it's proved only that the text of every download begins with a byte-order mark.

**The proofs stop here:**
- "What the teacher saw" means what her page sent. It's only tested that the page shows the right mix-ups and questions, and sends what she chose.
- "Accepted" means that the server agrees to a change. It's only tested that the change is then saved, and that a refused return or removal leaves nothing half done. The proofs trust Stet's store, and say nothing of a call that crashes.
- They suppose that the server knows who is calling and who is a teacher. Signing in and roles are only tested.
- They suppose sound data, such as that no number is on loan twice. The checks below see to that.
- A student can still guess from her own records. If her report is cleared, that calculator has probably been returned. A new screen for students would need its own proof, in src/privacy.stet.

**These rules are checked on every change,** which isn't saved if it breaks one:
- Calculators are reassigned only in whole circles or chains. None is on loan twice. One that's on loan or missing stays exactly one of the two, until it's recorded as returned, found or a wrong number.
- Each change to a loan adds just one line of history, with its number and its kind, and no line is edited. An entry on the missing list keeps its date.
- Every loan and report is a listed student's, and every student is in a class.
- No student is given a classmate's name, and no class another's. Which names count as the same is only tested.
- No account's email address changes, and only a teacher changes someone else's account.

**Everything else is only tested.** That includes pasted lists, removing students and classes, that a report which changes back counts as changed, when Lost and Found are refused, and the rest of what's on screen, on paper and in the downloads. The tests also compare whole check days and racing calls with a plain model, crash the server, open data that earlier versions saved, and run a school of 2,000 students.

## Reading the code
The server is in src/. Begin with tangle.stet, which finds the mix-ups, and settling.stet, which settles them. The data is in rows.stet and state.stet, its checks are in rules.stet, and access.stet says who may see it. The claims' terms are in tangle_terms.stet and facts.stet, and their lemmas are in proofs/. After changing a saved type, run `stet accept`.

The page is in site/src/, and starts in app.stet. It settles mix-ups in settle.stet, and returns calculators in returning.stet.

A feature's tests, of both the server and the page, are in a file in src/ that's named for it, such as circles.tests or downloads.tests. Most start from the department in school.tests. The model is in model.tests, and against_model.tests and races.tests compare the server with it. The scripts in test/ run the built server.

The page uses Stet's look, data_table, dialog, toasts, tabs, menus and icons. It leaves out:
- combobox, since a department's classes fit in a plain select.
- uploads, since a class list is pasted and no file is kept.
- tooltips and shortcuts, since the actions are labeled in words, and are often used on a phone.

## Putting it online
Stet's pages are experimental.

For a hosting service, run `stet release --verify --target x86_64-linux-gnu` and then `stet deploy docker`, which adds a Dockerfile and out/backup. Ship everything in out/, and give it these settings. `stet doc DEPLOY BACKUPS` has the rest.
- HOST=0.0.0.0 serves other machines, and PORT is 8080 by default. HOSTS lists the names that people call it by, separated by commas, such as notes.example.com or a router's nas.lan or nas.fritz.box. The server refuses any other, apart from an address or a local name such as localhost.
- STET_BEHIND_PROXY=https says that a proxy in front of it handles TLS. With no proxy, as on a local network, set it to `none`. Passwords and cookies then travel unencrypted.
- DATA is the folder that it saves in, which has to be on a disk that lasts. After the first start, set DATA_THERE=1, so that it won't start empty if that disk is missing. Back it up with `out/backup --from FOLDER --to NEW_FOLDER`, and never with cp.
- ADMIN_EMAIL and ADMIN_PASSWORD add a department head. Use an address that's yours, since its mail can reset the password. If no head can sign in, a new address adds another.
- SMTP is the mail relay's HOST:PORT, and SMTP_LOGIN is user:password@HOST if it needs a login. MAIL_FROM is the sender's address, and SITE_URL is where a mail's links lead.

The first start on data from before the missing list adds the calculators that had been written off. The earlier program then refuses that data, so take a backup first if you may want to go back.
