# Whose Calculator Is This

A math department's loan list, which untangles the numbered calculators that students have swapped. It's a web page and its server, written in Stet.

Teachers paste in their class lists, and students join with the email address that's listed. On a check day, each student types in the number on the calculator in her bag, or a teacher does it for her. As the reports come in, teachers see who should hand what to whom, across all classes:

- **Circles,** which one exchange will fix. A teacher can have the students swap back, or accept the circle as the new assignment.
- **Chains,** which lead to a calculator that nobody has reported, with the student to ask.
- **Conflicts,** where two students have reported the same number.

Teachers can also look up a stray calculator, lend and take back calculators, and download the list. NOTES.md has the rules, and the open questions.

## Starting it

    ADMIN_EMAIL=you@example.com ADMIN_PASSWORD=… stet run --watch

Open http://127.0.0.1:8081 and sign in with those two settings, which make you the department head. Invite teachers from People. `stet run` prints the mail that it would send. It needs Node 22.15 or later.

A head gives out roles, and can demote or disable any other head. A teacher can invite students and disable them.

## What's proved and what's tested

    stet prove --thorough
    stet test --thorough --scripts

**Proved,** taking Stet's store at its word:
- No student can change a class, a class list, a loan, the history or the check. She can change only the report of the student whom her account is matched to, and only while a check is open.
- When a circle is accepted, each of its reports is still the one that the teacher saw. Each of its students then has on loan the calculator that she reported, and nobody else's number changes.
- In each circle that's found, every student has the next one's calculator, and no number has been reported twice. The conflicts are exactly the numbers that have.
- A student's access opens only the rows that belong to the student whom her account is matched to. Keys and indexes, such as which numbers are on loan, aren't covered.

**Checked on every change,** which isn't saved if it fails:
- Calculators are reassigned only in whole circles, and none is on loan to two students.
- Each change to a loan adds to the history, which isn't rewritten. No student or class is removed with a loan outstanding.

**Only tested:**
- Matching an account to a student by its address, and that nothing she's sent depends on another's loan or report.
- That no circle is missed, and that the chains are right. Both are compared with a slow model, for every answer that five students can give.
- Gathering the saved loans and reports for that search, that an unchanged circle can be accepted, and that a report which changes and changes back counts as changed.
- Everything on the page, and what happens with old screens, races, lost replies and crashes.
- A circle of 2,000 students, on the built server.

## Reading the code

Begin with src/tangle.stet, which finds the mix-ups, and src/settling.stet, which settles them. The data is in src/rows.stet and src/state.stet, its rules are there and in src/rules.stet, and src/access.stet says who may see it. The page starts in site/src/app.stet. After changing a saved type, run `stet accept`.

The page uses Stet's look, data_table, dialog, toasts, tabs, menus and icons. It leaves out:
- combobox, since a department's classes fit in a plain select.
- uploads, since a class list is pasted and no file is kept.
- tooltips and shortcuts, since the actions are labeled in words, and are often used on a phone.

## Putting it online
Stet's pages are experimental.

For a hosting service, run `stet release --verify --target x86_64-linux-gnu` and then `stet deploy docker`, which adds a Dockerfile and out/backup. Ship everything in out/, and give it these settings. `stet doc DEPLOY BACKUPS` has the rest.
- HOST=0.0.0.0 serves other machines, and PORT is 8080 by default. HOSTS lists the names that people call it by, separated by commas, such as notes.example.com or a router's nas.lan or nas.fritz.box. The server refuses any other, apart from an address or a local name such as localhost.
- STET_BEHIND_PROXY=https says that a proxy in front of it handles TLS. With no proxy, as on a local network, set it to `none`. Passwords and cookies then travel unencrypted.
- DATA is the folder that it saves in, which has to be on a disk that lasts. After the first start, set DATA_THERE=1, so that it won't start empty if that disk is missing. Back it up with `out/backup --from FOLDER --to NEW_FOLDER`, and never with cp.
- ADMIN_EMAIL and ADMIN_PASSWORD add a department head. Use an address that's yours, since its mail can reset the password. If no head can sign in, a new address adds another.
- SMTP is the mail relay's HOST:PORT, and SMTP_LOGIN is user:password@HOST if it needs a login. MAIL_FROM is the sender's address, and SITE_URL is where a mail's links lead.
