// Proves that a student learns nothing of another's loan or report, or of the missing list. A
// Viewer keeps her out of those rows, but a reply could still give one away through an index, a
// count or a refusal.
import server/backend { Tx, User }
import server/private_rows { Private }
import ../share/limits { Number }
import ./own_loans
import ./reports
import ./rows { Loan, Loss, Report }
import ./state { State }

// Any loan and report at all, or none, for one student. And any entry on the missing list, or none,
// for one calculator, whoever lost it.
pub data Secret { student_id: Text, loan: Loan?, report: Report?, number: Number, loss: Loss? }

pub fn secret_changes_no_screen(edit db: State, user: User, secret: Secret) -> ProofOnly<Bool>
    fails nothing {
  claim result

  if db.student_id_of(user.id) == secret.student_id { return proof_only(true) }
  before = outcome(() => own_loans.show(user, db))
  put_secret(edit db, secret)
  after = outcome(() => own_loans.show(user, db))
  proof_only(identical(before, after))
}

pub fn secret_changes_no_refusal(
  edit db: State,
  edit tx: Tx,
  user: User,
  secret: Secret,
  check_id: Int,
  found: Number?,
) -> ProofOnly<Bool> fails nothing {
  claim result

  var other = copy db

  // allow(lost-edit): This is the second world, where only the reply matters.
  put_secret(edit other, secret)
  before = outcome(() => reports.send(user, edit db, edit tx, check_id, found))
  after = outcome(() => reports.send(user, edit other, edit tx, check_id, found))
  proof_only(identical(before, after))
}

type Outcome<T, E> = replied(T) | refused(E)

fn outcome<T, E>(call: fn() -> T fails E) -> Outcome<T, E> {
  :replied(call() catch failure { return :refused(failure) })
}

fn put_secret(edit db: State, secret: Secret) {
  id = secret.student_id
  if secret.loan is some(loan) { db.loans.put(id, Private(id, loan)) } else { db.loans.remove(id) }
  if secret.report is some(report) {
    db.reports.put(id, Private(id, report))
  } else {
    db.reports.remove(id)
  }

  if secret.loss is some(loss) {
    db.missing.put(secret.number, Private(rows.teachers_only, loss))
  } else {
    db.missing.remove(secret.number)
  }
}
