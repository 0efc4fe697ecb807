// A student with her class and her loan, as the screens show her.
import fields
import extra/text_order
import ../share/limits { Number }
import ./access { Viewer }
import ./state { State }

pub data Borrower {
  key id: Text,
  name: Text,
  email: Text?,
  class_id: Text,
  class: Text,
  teacher: Text,
  room: Text,
  issued: Number?,
}

pub Borrower is fields.Fields

pub fn one(db: State, viewer: Viewer, id: Str) -> Borrower {
  (student, class) = (viewer.student(db, id), viewer.class_of(db, id))
  Borrower {
    id,
    name: student.name,
    email: student.email,
    class_id: student.class_id,
    class: class.name,
    teacher: class.teacher,
    room: class.room,
    issued: viewer.loan(db, id)?.number,
  }
}

// Returns these students in the order of their names.
pub fn several(db: State, viewer: Viewer, ids: [Text]) -> List<Borrower> {
  var found = ids.map(id => one(db, viewer, id))
  text_order.sort_by(edit found, borrower => borrower.name)
  found
}

pub fn all(db: State, viewer: Viewer) -> List<Borrower> {
  several(db, viewer, db.students.all().keys())
}

// Returns the student who has this calculator on loan.
pub fn of_number(db: State, viewer: Viewer, number: Number) -> Borrower? {
  (id, _) = try db.loans.find(it => it.number, number)
  one(db, viewer, id)
}
