// Who may see what. Everything about a student is in Private rows, which only a Viewer can open.
import calls
import server/backend { Staff, Tx, User }
import server/private_rows { Private }
import ../share/limits { Number }
import ./rows { Class, Entry, Loan, Loss, Report, Student }
import ./state { State }

// Only this module can make one, so a query can't look as someone else.
pub check Viewer { pub readonly is_teacher: Bool, pub readonly student_id: Text? }

pub fn teacher(_: Staff) -> Viewer { Viewer { is_teacher: true, student_id: none } }

// If the user isn't on a class list, this Viewer can open nothing.
pub fn own_rows(db: State, user: User) -> Viewer {
  claim not result.is_teacher and result.student_id == db.student_id_of(user.id)

  Viewer { is_teacher: false, student_id: db.student_id_of(user.id) }
}

pub fn Viewer.open<T: Copy + Owned>(self, stored: Private<T>?) -> T? {
  claim if result is not none {
    @is_teacher or (stored is some(row) and @student_id == row.owner)
  }

  found = try stored
  if not @is_teacher and @student_id != found.owner { return none }
  found.read(private_rows.read_as(found.owner))
}

pub fn Viewer.student(self, db: State, id: Str) -> Student {
  @open(db.students.get(id)) else fail calls.not_found("That student is no longer on a class list.")
}

pub fn Viewer.class_of(self, db: State, student_id: Str) -> Class {
  db.classes.get(@student(db, student_id).class_id) else panic("every student is in a class")
}

pub fn Viewer.loan(self, db: State, student_id: Str) -> Loan? { @open(db.loans.get(student_id)) }

pub fn Viewer.report(self, db: State, student_id: Str) -> Report? {
  @open(db.reports.get(student_id))
}

pub fn Viewer.loss(self, db: State, number: Number) -> Loss? { @open(db.missing.get(number)) }

// The newest entry comes first.
pub fn Viewer.history(self, db: State, student_id: Str) -> List<Entry> {
  db.history.all().under(student_id).reversed().values().filter_map(stored => @open(some(stored)))
}

pub fn class(db: State, _: Staff, id: Str) -> Class {
  db.classes.get(id) else fail calls.not_found("That class has been deleted.")
}

// Returns the id of the student whom the caller may report as.
pub fn reporter(db: State, tx: Tx) -> Text {
  db.student_id_of(tx.user_id) else fail calls.forbidden(
    "You aren't on a class list. Ask your teacher to add your email address."
  )
}
