// What the claims say about the saved rows. These read the rows for themselves, and share nothing
// with the code that they judge.
import server/private_rows
import ../share/limits { Number }
import ./mixups { Acceptance, Link }
import ./rows { LoanChange }
import ./state { State }
import ./tangle { ChainEnd, ChainStart }

pub spec fn loan_of(db: State, student_id: Str) -> Number? {
  stored = try db.loans.row(student_id)
  stored.read(private_rows.read_as(stored.owner))?.number
}

pub spec fn is_on_loan(db: State, number: Number) -> Bool {
  any id: Text { loan_of(db, id) == number }
}

pub spec fn is_missing(db: State, number: Number) -> Bool { db.missing.row(number) is not none }

// It's on the missing list under this student's name.
pub spec fn was_lost_by(db: State, student_id: Str, number: Number) -> Bool {
  db.missing.row(number) is some(stored)
    and stored.read(private_rows.read_as(stored.owner))?.borrower_id == student_id
}

pub spec fn is_in_sight(db: State, number: Number) -> Bool {
  is_on_loan(db, number) or is_missing(db, number)
}

// `State.invariants` keeps this true of all that's saved.
pub spec fn lends_none_missing(db: State) -> Bool {
  every id: Text {
    if loan_of(db, id) is some(number) { not is_missing(db, number) }
  }
}

pub spec fn found_by(db: State, student_id: Str) -> Number? {
  stored = try db.reports.row(student_id)
  stored.read(private_rows.read_as(stored.owner))?.found
}

pub spec fn revision_of(db: State, student_id: Str) -> Text? {
  stored = try db.reports.row(student_id)
  stored.read(private_rows.read_as(stored.owner))?.revision
}

// `found` is none if she has said that she has no calculator.
pub spec fn has_reported(db: State, student_id: Str, found: Number?) -> Bool {
  db.reports.row(student_id) is not none and found_by(db, student_id) == found
}

// This student's report puts the calculator in doubt. Either she has reported it and isn't its
// borrower, or she is its borrower and has reported another number, or none.
pub spec fn casts_doubt(db: State, student_id: Str, number: Number) -> Bool {
  if loan_of(db, student_id) == number {
    db.reports.row(student_id) is not none and found_by(db, student_id) != number
  } else {
    found_by(db, student_id) == number
  }
}

pub spec fn line_at(db: State, student_id: Str, line_id: Str) -> (Number, LoanChange)? {
  stored = try db.history.row((student_id, line_id))
  entry = try stored.read(private_rows.read_as(student_id))
  (entry.number, entry.change)
}

// Her history has gained a line with this number and this kind of change.
pub spec fn has_new_line(
  before: State,
  after: State,
  student_id: Str,
  number: Number?,
  change: LoanChange,
) -> Bool {
  any line_id: Text {
    before.history.row((student_id, line_id)) is none
      and line_at(after, student_id, line_id) is some(line)
      and number == line.0
      and change == line.1
  }
}

pub spec fn keeps_history(before: State, after: State) -> Bool {
  every key: (Text, Text) {
    before.history.row(key) is none or identical(after.history.row(key), before.history.row(key))
  }
}

pub spec fn is_student(db: State, id: Str) -> Bool { db.students.row(id) is not none }

// A class list gives this student the address that the user signs in with.
pub spec fn has_address_of(db: State, student_id: Str, user_id: Str) -> Bool {
  db.accounts.row(user_id) is some(account)
    and db.students.row(student_id) is some(stored)
    and stored.read(private_rows.read_as(stored.owner))?.email == account.email
}

pub spec fn is_among(links: [Link], student_id: Str) -> Bool {
  any link in links { link.student_id == student_id }
}

// She's on a class list, and her loan and her report are as the link says.
pub spec fn is_current(db: State, link: Link) -> Bool {
  is_student(db, link.student_id)
    and link.issued == loan_of(db, link.student_id)
    and link.found == found_by(db, link.student_id)
    and link.revision == revision_of(db, link.student_id)
}

// She has reported a number, and no second student has.
pub spec fn is_undisputed(db: State, link: Link) -> Bool {
  link.found is not none and every id: Text {
    if is_student(db, id) and id != link.student_id { found_by(db, id) != link.found }
  }
}

pub spec fn should_hand(db: State, giver: Link, taker: Link) -> Bool {
  giver.found == taker.issued and giver.found != giver.issued and is_undisputed(db, giver)
}

// Each student but the last has the next one's calculator.
pub spec fn are_handovers(db: State, links: [Link]) -> Bool {
  (every i in 0..links.size { is_current(db, links[i]) })
    and every i in 1..links.size { should_hand(db, links[i - 1], links[i]) }
}

// It's written from the student whose id is lowest.
pub spec fn is_circle(db: State, links: [Link]) -> Bool {
  links.size >= 2
    and are_handovers(db, links)
    and should_hand(db, links[links.size - 1], links[0])
    and every i in 1..links.size { links[0].student_id < links[i].student_id }
}

pub spec fn is_disputed(db: State, number: Number) -> Bool {
  any a: Text {
    any b: Text {
      a != b
        and is_student(db, a)
        and is_student(db, b)
        and found_by(db, a) == number
        and found_by(db, b) == number
    }
  }
}

pub spec fn starts_chain(db: State, first: Link, start: ChainStart) -> Bool {
  match start {
    :unreported(number) => first.issued == number
      and every id: Text { not is_student(db, id) or found_by(db, id) != number }
    :disputed(number) => first.issued == number and is_disputed(db, number)
    :no_loan => first.issued is none
  }
}

pub spec fn ends_chain(db: State, last: Link, end: ChainEnd) -> Bool {
  match end {
    :not_reported => last.revision is none
    :empty_handed => last.revision is not none and last.found is none
    :not_on_loan(number) => last.found == number
      and not is_disputed(db, number)
      and every id: Text { not is_student(db, id) or loan_of(db, id) != number }
    :disputed(number) => last.found == number and is_disputed(db, number)
  }
}

// A student by herself is a chain only if she has no calculator, or one that isn't on loan.
pub spec fn is_chain(db: State, links: [Link], start: ChainStart, end: ChainEnd) -> Bool {
  links.size >= 1
    and are_handovers(db, links)
    and starts_chain(db, links[0], start)
    and ends_chain(db, links[links.size - 1], end)
    and links[0].found != links[0].issued
    and (links.size >= 2 or end is :empty_handed | :not_on_loan(_))
}

pub spec fn can_be_handed_back(db: State, links: [Link]) -> Bool {
  is_circle(db, links) or any start: ChainStart { is_chain(db, links, start, :empty_handed) }
}

// It's a whole chain. Its first student has no loan, or nobody has reported her calculator. Its
// last has none, or has alone reported one that isn't on loan.
pub spec fn can_be_accepted(db: State, links: [Link]) -> Bool {
  any start: ChainStart {
    any end: ChainEnd {
      start is :unreported(_) | :no_loan
        and end is :empty_handed | :not_on_loan(_)
        and is_chain(db, links, start, end)
    }
  }
}

// Each of its students has as much history as she had, and its last number is still missing, or
// still isn't.
pub spec fn is_as_seen(db: State, seen: Acceptance) -> Bool {
  Acceptance { links, history_sizes, is_last_missing } = seen
  history_sizes.size == links.size
    and (every i in 0..links.size {
      history_sizes[i] == db.history.count_under(links[i].student_id)
    })
    and is_last_missing == (links.last()?.found is some(number) and is_missing(db, number))
}

// `State.invariants` and the unique index on loans keep this true of all that's saved.
pub spec fn is_consistent(db: State) -> Bool {
  (every id: Text {
    is_student(db, id) or (db.loans.row(id) is none and db.reports.row(id) is none)
  })
    and every a: Text {
      every b: Text {
        a == b or loan_of(db, a) is none or loan_of(db, a) != loan_of(db, b)
      }
    }
}

// No calculator has dropped out of sight, is lent twice, or has ended up both on loan and missing.
pub spec fn is_accounted_for(before: State, after: State) -> Bool {
  (every number: Number {
    if is_in_sight(before, number) { is_in_sight(after, number) }
  })
    and is_consistent(after)
    and if lends_none_missing(before) { lends_none_missing(after) }
}
