// Answers "Whose calculator is this?" for one that a teacher has in her hand.
import server/backend { Staff }
import ../share/limits { Number }
import ./access
import ./borrowers { Borrower }
import ./rows { Entry }
import ./state { State }

pub data PastLoan { student: Borrower, entry: Entry }

// `holders` are the students who have reported it. The newest of its history comes first.
pub data Calculator {
  number: Number,
  owner: Borrower?,
  missing_since: Moment?,
  holders: List<Borrower>,
  history: List<PastLoan>,
}

// Returns none if what's typed isn't a calculator's number.
export query find(staff: Staff, db: State, typed: Text) -> Calculator? {
  (viewer, number) = (access.teacher(staff), try limits.read_number(typed))
  entries = db.history.all_with_key(it => it.number, number).to_list()

  // An entry's id sorts after those of all earlier ones, whoever's they are.
  history = entries.sorted_by(((key, _)) => key.1).reversed().filter_map(((key, stored)) => {
    some(PastLoan {
      student: borrowers.one(db, viewer, key.0),
      entry: try viewer.open(some(stored)),
    })
  })

  Calculator {
    number,
    owner: borrowers.of_number(db, viewer, number),
    missing_since: viewer.loss(db, number)?.since,
    holders: borrowers.holding(db, viewer, number),
    history,
  }
}
