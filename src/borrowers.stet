// A student with her class, her loan and her report, as a teacher sees her. Her status depends on
// other students' reports, so she's never sent this herself.
import fields
import extra/text_order
import ../share/limits { Name, Number }
import ./access { Viewer }
import ./facts
import ./rows { Report }
import ./state { State }

// The cases that need a teacher most come first.
pub type Status = conflict | mixed_up | empty_handed | waiting | has_own | no_loan

pub data Borrower {
  key id: Text,
  name: Name,
  email: Text?,
  class_id: Text,
  class: Text,
  teacher: Text,
  room: Text,
  issued: Number?,
  found: Number?,
  status: Status,
}

pub Borrower is fields.Fields

pub fn one(db: State, viewer: Viewer, id: Str) -> Borrower {
  (student, class) = (viewer.student(db, id), viewer.class_of(db, id))
  (issued, report) = (viewer.loan(db, id)?.number, viewer.report(db, id))
  Borrower {
    id,
    name: student.name,
    email: student.email,
    class_id: student.class_id,
    class: class.name,
    teacher: class.teacher,
    room: class.room,
    issued,
    found: report?.found,
    status: status(db, issued, report),
  }
}

fn status(db: State, issued: Number?, report: Report?) -> Status {
  if report?.found is some(found) {
    if db.reports.count_by(it => it.found, found) > 1 { return :conflict }
    return if issued == found { :has_own } else { :mixed_up }
  }

  if issued is none { :no_loan } else if report is none { :waiting } else { :empty_handed }
}

// Returns these students in the order of their names.
pub fn several(db: State, viewer: Viewer, ids: [Text]) -> List<Borrower> {
  claim if viewer.is_teacher and every id in ids { facts.is_student(db, id) } { succeeds }

  var found = ids.map(id => one(db, viewer, id))
  text_order.sort_by(edit found, borrower => borrower.name)
  found
}

pub fn all(db: State, viewer: Viewer) -> List<Borrower> {
  several(db, viewer, db.students.all().keys())
}

// Returns the student who has this calculator on loan.
pub fn of_number(db: State, viewer: Viewer, number: Number) -> Borrower? {
  one(db, viewer, try id_of_number(db, number))
}

pub fn id_of_number(db: State, number: Number) -> Text? {
  claim every id: Text { (result == id) == (facts.loan_of(db, id) == number) }

  (id, _) = try db.loans.find(it => it.number, number)
  id
}

// Returns the students who say that they have this calculator.
pub fn holding(db: State, viewer: Viewer, number: Number) -> List<Borrower> {
  several(db, viewer, ids_holding(db, number))
}

pub fn ids_holding(db: State, number: Number) -> List<Text> {
  claim every id in result { facts.found_by(db, id) == number }
  claim every id: Text {
    if facts.found_by(db, id) == number { result.has(id) }
  }

  db.reports.all_with_key(it => it.found, number).keys()
}
