// The department that scenes start from, and what its teacher does there. Most scenes want
// `school_during_check`. Use `school_before_check` only if no check should have been started.
import calls { Edit, Seen }
import test_tabs { BrowserTab, css }
import server/scenarios { TestClient }
import ../share/limits { Number }
import ./account { signed_in }
import ./board
import ./borrowers { Borrower }
import ./check_days
import ./classes
import ./loans
import ./missing
import ./mixups { Acceptance, Link }
import ./reports
import ./settling
import ./students { Details, StudentFile }

// Ann, Bo and Cy are in Period 1, and Di, Ed and Flo in Period 2. They have 11 to 16 on loan, in
// that order. Gus is in Period 2 too, with no loan and no email address. Returns their teacher.
pub fn school_before_check() -> TestClient {
  teacher = signed_in("admin")
  _ = add_class(
    teacher,
    "Period 1",
    "Ms. Rivera",
    "114",
    "Ann, ann@example.com, 11\nBo, bo@example.com, 12\nCy, cy@example.com, 13",
  )
  _ = add_class(
    teacher,
    "Period 2",
    "Mr. Okafor",
    "",
    "Gus\nFlo, flo@example.com, 16\nDi, di@example.com, 14\nEd, ed@example.com, 15",
  )
  teacher
}

// The same school during its first check, with these answers recorded, as in "Ann 12".
pub fn school_during_check(answers: Str) -> TestClient {
  teacher = school_before_check()
  teacher.send(Server.check_days.start(none, "March check"))
  record(teacher, answers)
  teacher
}

// The loan list that both begin with.
pub const first_loans = "Ann 11, Bo 12, Cy 13, Di 14, Ed 15, Flo 16"

// Records answers that are written as in "Ann 12, Bo none".
pub fn record(teacher: TestClient, answers: Str) {
  everyone = teacher.send(Server.loans.list())
  for answer in answers.split(',') {
    (name, some(number)) = answer.trim().cut_last(' ') else continue
    student = everyone.first_where(it => it.name == name) else panic("they aren't listed")
    teacher.send(Server.reports.record(1, student.id, Number.of(number.to_int() else 0)))
  }
}

pub fn add_class(client: TestClient, name: Str, teacher: Str, room: Str, list: Str) -> Text {
  id = client.send(Server.classes.add(classes.Details { name, teacher, room }))
  _ = client.send(Server.students.add(id, list))
  id
}

pub fn named(teacher: TestClient, name: Str) -> Borrower {
  everyone = teacher.send(Server.loans.list())
  everyone.first_where(it => it.name == name) else panic("they aren't listed")
}

// Saves a change to a student's details, from a form that has just been opened.
pub fn edit_student(teacher: TestClient, name: Str, change: fn(Details) -> Details) {
  student = named(teacher, name)
  before = Details { name: student.name, email: student.email, class_id: student.class_id }
  _ = teacher.send(Server.students.update(student.id, Edit.of(before, change(before))))
}

pub fn move(teacher: TestClient, name: Str, class_id: Str) {
  edit_student(teacher, name, it => Details { ..it, class_id })
}

pub fn remove_student(teacher: TestClient, name: Str) {
  snapshot = teacher.send(Server.students.one(named(teacher, name).id)).snapshot
  teacher.send(Server.students.remove(Seen.of(snapshot)))
}

// Returns the loan list in a line, such as "Ann 11, Bo 12". It leaves out those with no loan.
pub fn loan_list(teacher: TestClient) -> Text {
  teacher.send(Server.loans.list()).filter_map(it => some("{it.name} {try it.issued}")).join(", ")
}

// Returns every student's file, with her history, to show what has changed.
pub fn all_records(teacher: TestClient) -> List<StudentFile> {
  teacher.send(Server.loans.list()).map(student => teacher.send(Server.students.one(student.id)))
}

pub fn end_loan(teacher: TestClient, name: Str, ending: loans.Ending) {
  student = named(teacher, name)
  number = student.issued else panic("they have no loan")
  teacher.send(
    Server.loans.end(Seen.of([loans.ShownLoan { student_id: student.id, number }]), ending)
  )
}

// Returns the missing list in a line, such as "11 Ann (Period 1), 13 nobody".
pub fn missing_list(teacher: TestClient) -> Text {
  teacher.send(Server.missing.list())
    .map(entry => {
      "{entry.number} {entry.last_borrower.map(it => "{it.name} ({it.class})") else "nobody"}"
    })
    .join(", ")
}

// What a teacher would now see of this student's chain, if she were to accept it.
pub fn chain_of(teacher: TestClient, name: Str) -> Seen<Acceptance> {
  chains = teacher.send(Server.board.show()).mixups.chains
  chain = chains.first_where(it => it.students.any(student => student.name == name))
  Seen.of(chain?.acceptance else panic("they aren't in a chain that can be accepted"))
}

// What a teacher would now see of the circles, under All classes.
pub fn all_circles(teacher: TestClient) -> List<List<Link>> {
  teacher.send(Server.board.show()).mixups.circles.map(circle => circle.links)
}

pub fn first_circle(teacher: TestClient) -> Seen<List<Link>> { Seen.of(all_circles(teacher)[0]) }

pub fn accept_first_circle(teacher: TestClient) {
  teacher.send(Server.settling.accept(first_circle(teacher)))
}

// Returns the handovers on the screen, as in "Ann #12 Bo".
pub fn handovers(tab: BrowserTab) -> List<Text> {
  tab.texts(css(".handovers strong, .handovers .tag")).chunks(3).map(parts => parts.join(" "))
}
