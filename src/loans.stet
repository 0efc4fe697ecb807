// The loan list, and the changes that a teacher makes to it by hand.
import calls { Seen }
import server/backend { Staff, Tx }
import ../share/limits { Number }
import ./access
import ./borrowers { Borrower }
import ./ledger
import ./rows
import ./state { State }

pub type Ending = rows.Ending

// A loan as the teacher saw it when she chose to end it.
pub data ShownLoan { student_id: Text, number: Number }

export query list(staff: Staff, db: State) -> List<Borrower> {
  borrowers.all(db, access.teacher(staff))
}

export mutation lend(staff: Staff, edit db: State, edit tx: Tx, student_id: Text, number: Number) {
  ledger.lend(edit db, edit tx, access.teacher(staff), student_id, number)
}

// Ends all of these loans, or none if one of them has changed.
export mutation end(
  staff: Staff,
  edit db: State,
  edit tx: Tx,
  seen: Seen<List<ShownLoan>>,
  ending: Ending,
) {
  viewer = access.teacher(staff)
  var ended = List<ShownLoan>()
  for shown in seen.value {
    loan = viewer.loan(db, shown.student_id) else continue
    ledger.end(edit db, edit tx, viewer, shown.student_id, loan.number, ending)
    ended.push(ShownLoan { ..shown, number: loan.number })
  }

  seen.check_unchanged(
    ended,
    message: "A loan has changed since you saw it, so none was ended. Please look again.",
  )
}
