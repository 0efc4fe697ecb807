// Saying which calculator is in a student's bag. `found` is none if there isn't one.
import calls
import server/backend { Staff, Tx, User }
import server/private_rows { Private }
import ../share/limits { Number }
import ./access { Viewer }
import ./account
import ./check_days
import ./facts
import ./rows { Report }
import ./state { State }

// Any number is taken, since a refusal would tell her something about other students' loans.
export mutation send(user: User, edit db: State, edit tx: Tx, check_id: Int, found: Number?) {
  spec reporter = (old db).student_id_of(old tx.user_id)
  spec is_open = (old db).check_day is some(day) and day.id == check_id and day.is_open
  claim succeeds == (reporter is not none and is_open)
  claim if succeeds and reporter is some(id) { facts.has_reported(db, id, found) }

  student_id = access.reporter(db, tx)
  if not check_days.current(db, check_id).is_open {
    fail calls.invalid("This check has closed. Tell your teacher which calculator you have.")
  }

  save(edit db, edit tx, access.own_rows(db, user), student_id, found)
}

// A teacher can report for any student, even once the check has closed.
export mutation record(
  staff: Staff,
  edit db: State,
  edit tx: Tx,
  check_id: Int,
  student_id: Text,
  found: Number?,
) {
  claim succeeds == (facts.is_student(old db, student_id) and (old db).check_day?.id == check_id)
  claim if succeeds { facts.has_reported(db, student_id, found) }

  viewer = access.teacher(staff)
  _ = check_days.current(db, check_id)
  _ = viewer.student(db, student_id)
  save(edit db, edit tx, viewer, student_id, found)
}

pub fn save(edit db: State, edit tx: Tx, viewer: Viewer, student_id: Str, found: Number?) {
  claim facts.has_reported(db, student_id, found)
  claim every id: Text {
    id == student_id or identical(db.reports.row(id), (old db).reports.row(id))
  }

  claim identical(db, State { ..old db, reports: db.reports })

  // Saying the same thing again isn't a change, so it doesn't hold up a circle.
  if viewer.report(db, student_id) is some(earlier) and earlier.found == found { return }

  teacher = if viewer.student_id is none { some(account.of(db, tx.user_id).name) } else { none }
  report = Report { found, at: tx.now, teacher, revision: tx.new_id() }
  db.reports.put(student_id, Private(student_id, report))
}
