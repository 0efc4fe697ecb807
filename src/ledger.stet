// Changes to loans. Each is written in the student's history too.
import calls
import server/backend { Tx }
import server/private_rows { Private }
import ../share/limits { Number }
import ./access { Viewer }
import ./account
import ./borrowers
import ./facts
import ./mixups { Link }
import ./rows { Ending, Entry, Loan, LoanChange, Loss }
import ./state { State }

pub fn lend(edit db: State, edit tx: Tx, viewer: Viewer, student_id: Str, number: Number) {
  student = borrowers.one(db, viewer, student_id)
  if student.issued is some(issued) {
    fail calls.invalid("{student.name} already has #{issued} on loan.")
  }

  if borrowers.of_number(db, viewer, number) is some(other) {
    fail calls.invalid("#{number} is already on loan to {other.name} ({other.class}).")
  }

  if db.missing.has(number) {
    fail calls.invalid("#{number} is missing. If you have it, mark it Found on the missing list.")
  }

  start(edit db, edit tx, student_id, number)

  // If she had said that she has no calculator, that's no longer so.
  if student.found is none { db.reports.remove(student_id) }
}

fn start(edit db: State, edit tx: Tx, student_id: Str, number: Number) {
  db.loans.put(student_id, Private(student_id, Loan { number, since: tx.now }))
  write_entry(edit db, edit tx, student_id, number, :lent)
}

// `State.rules` lets this be saved only together with the rest of her circle or chain.
pub fn reassign(edit db: State, edit tx: Tx, student_id: Str, earlier: Number, number: Number) {
  db.loans.put(student_id, Private(student_id, Loan { number, since: tx.now }))
  write_entry(edit db, edit tx, student_id, number, :reassigned(earlier))
}

// Gives one student of a chain the calculator that she has reported, if any. `State.rules` lets
// this be saved only together with the rest of her chain.
pub fn lend_as_reported(edit db: State, edit tx: Tx, link: Link, is_alone: Bool) {
  id = link.student_id
  match (link.issued, link.found) {
    (some(issued), some(found)) => reassign(edit db, edit tx, id, issued, found)
    (none, some(found)) => start(edit db, edit tx, id, found)
    (some(issued), none) => {
      db.loans.remove(id)
      write_entry(edit db, edit tx, id, issued, if is_alone { :ended(:lost) } else { :passed_on })
    }
    (none, none) => panic("a student with no loan and no calculator is in no chain")
  }
}

pub fn end(
  edit db: State,
  edit tx: Tx,
  viewer: Viewer,
  student_id: Str,
  number: Number,
  ending: Ending,
) {
  if ending is :lost
      and borrowers.holding(db, viewer, number).first_where(it => it.id != student_id)
        is some(holder) {
    fail calls.invalid("#{number} isn't lost. {holder.name} ({holder.class}) has reported it.")
  }

  // A calculator that's been returned or lost is in nobody's bag.
  if ending is not :mistake { clear_reports_of(edit db, number) }

  db.loans.remove(student_id)
  write_entry(edit db, edit tx, student_id, number, :ended(ending))
  if ending is :lost { list_as_missing(edit db, edit tx, student_id, number) }
}

pub fn list_as_missing(edit db: State, edit tx: Tx, student_id: Str, number: Number) {
  loss = Loss { since: tx.now, borrower_id: student_id, revision: tx.new_id() }
  db.missing.put(number, Private(rows.teachers_only, loss))
}

fn clear_reports_of(edit db: State, number: Number) {
  claim every id: Text {
    if facts.found_by(old db, id) == number {
      db.reports.row(id) is none
    } else {
      identical(db.reports.row(id), (old db).reports.row(id))
    }
  }

  claim identical(db, State { ..old db, reports: db.reports })

  for id in borrowers.ids_holding(db, number) { db.reports.remove(id) }
}

fn write_entry(edit db: State, edit tx: Tx, student_id: Str, number: Number, change: LoanChange) {
  claim facts.has_new_line(old db, db, student_id, number, change)

  entry = Entry { at: tx.now, teacher: account.of(db, tx.user_id).name, number, change }
  db.history.insert((student_id, tx.new_id()), Private(student_id, entry))
}
