// The loan list, and the changes that a teacher makes to it by hand.
import calls { Seen }
import server/backend { Staff, Tx }
import ../share/limits { Number }
import ./access { Viewer }
import ./borrowers { Borrower }
import ./facts { loan_of }
import ./ledger
import ./rows
import ./state { State }

pub type Ending = rows.Ending

// `found` is none if the student has said that she has no calculator.
pub data ShownReport { student_id: Text, found: Number? }

// A loan as the teacher saw it when she chose to end it. For a return, `doubts` are the reports
// that she was told put its calculator in doubt.
pub data ShownLoan { student_id: Text, number: Number, doubts: List<ShownReport> = [] }

// A row of a loan table, as it was when the teacher ticked it.
pub data Tick { student_id: Text, number: Number? }

// What a teacher is asked before a return. `doubters` are the students who made the reports that
// are in `loan.doubts`.
pub data Return { loan: ShownLoan, doubters: List<Borrower> }

const loan_has_changed =
  "A loan has changed since you saw it, so none was ended. Please look again."

export query list(staff: Staff, db: State) -> List<Borrower> {
  borrowers.all(db, access.teacher(staff))
}

export mutation lend(staff: Staff, edit db: State, edit tx: Tx, student_id: Text, number: Number) {
  spec is_free = not facts.is_on_loan(old db, number) and not facts.is_missing(old db, number)
  spec may_borrow = facts.is_student(old db, student_id) and loan_of(old db, student_id) is none
  claim succeeds == (is_free and may_borrow)
  claim if succeeds {
    loan_of(db, student_id) == number and facts.has_new_line(old db, db, student_id, number, :lent)
  }

  claim every id: Text { id == student_id or loan_of(db, id) == loan_of(old db, id) }

  ledger.lend(edit db, edit tx, access.teacher(staff), student_id, number)
}

// Returns what to ask a teacher who has ticked these rows and pressed Mark as returned.
export query ticked(staff: Staff, db: State, ticks: List<Tick>) -> List<Return> {
  // No ticked student's calculator is passed over.
  claim if succeeds {
    every tick in ticks {
      loan_of(db, tick.student_id) is none or any asked in result {
        asked.loan.student_id == tick.student_id
          and loan_of(db, tick.student_id) == asked.loan.number
      }
    }
  }

  // She's asked only about loans that she ticked, and is told of every doubt.
  claim if succeeds {
    every asked in result {
      ticks.has(Tick { student_id: asked.loan.student_id, number: asked.loan.number })
        and has_every_doubt(db, asked.loan)
    }
  }

  // It's refused just if a student has a calculator that she didn't have when she was ticked.
  claim if facts.is_consistent(db) {
    fails == any tick in ticks {
      loan_of(db, tick.student_id) is some(has) and tick.number != has
    }
  }

  viewer = access.teacher(staff)
  for tick in ticks {
    if viewer.loan(db, tick.student_id) is some(loan) and tick.number != loan.number {
      fail calls.invalid(loan_has_changed)
    }
  }

  shown = ticks.filter_map(tick => {
    some(ShownLoan { student_id: tick.student_id, number: try tick.number })
  })

  with_doubts(staff, db, shown)
}

// Adds to each loan the reports that now put its calculator in doubt, from every class.
export query with_doubts(staff: Staff, db: State, loans: List<ShownLoan>) -> List<Return> {
  claim if facts.is_consistent(db) { succeeds }
  claim if succeeds {
    result.size == loans.size and every at, asked in result {
      asked.loan == ShownLoan { ..loans[at], doubts: asked.loan.doubts }
        and has_every_doubt(db, asked.loan)
    }
  }

  viewer = access.teacher(staff)
  loans.map(loan => {
    doubts = doubts_about(db, viewer, loan.number)
    doubters = borrowers.several(db, viewer, doubts.map(report => report.student_id))
    Return { loan: ShownLoan { ..loan, doubts }, doubters }
  })
}

fn doubts_about(db: State, viewer: Viewer, number: Number) -> List<ShownReport> {
  proved require viewer.is_teacher
  claim every report in result {
    facts.casts_doubt(db, report.student_id, number)
      and report.found == facts.found_by(db, report.student_id)
  }

  claim every id: Text {
    if facts.casts_doubt(db, id, number) {
      any report in result { report.student_id == id }
    }
  }

  borrower = borrowers.id_of_number(db, number)
  var doubts = borrowers.ids_holding(db, number)
    .filter(id => borrower != id)
    .map(id => ShownReport { student_id: id, found: number })

  if borrower is some(id) and viewer.report(db, id) is some(report) and report.found != number {
    doubts.push(ShownReport { student_id: id, found: report.found })
  }

  doubts
}

// Ends all of these loans, or none if one of them has changed. A return is also refused if one of
// its calculators is in doubt by a report that the teacher wasn't shown.
export mutation end(
  staff: Staff,
  edit db: State,
  edit tx: Tx,
  seen: Seen<List<ShownLoan>>,
  ending: Ending,
) {
  // Each loan was as the teacher saw it, and its history says how she ended it.
  claim if succeeds {
    every shown in seen.value { has_ended(old db, db, shown, ending) }
  }

  claim every id: Text {
    (any shown in seen.value { shown.student_id == id }) or loan_of(db, id) == loan_of(old db, id)
  }

  // Those that are lost go on the missing list, and no other entry changes.
  claim if succeeds { lists_only_losses(old db, db, seen.value, ending) }

  // No calculator is returned while it's in doubt by a report that she wasn't shown.
  claim if succeeds and ending is :returned {
    every shown in seen.value { has_every_doubt(old db, shown) }
  }

  // Nothing else stops a return of loans that are as she saw them.
  claim if ending is :returned and are_as_seen(old db, seen.value) { succeeds }

  // A return clears the reports of its calculators, and leaves every other.
  claim if succeeds and ending is :returned { clears_only_reports_of(old db, db, seen.value) }

  viewer = access.teacher(staff)

  // All are checked first, since returning one calculator can clear a report about the next.
  if ending is :returned { check_doubts(db, viewer, seen.value) }

  var ended = List<ShownLoan>()
  for done, shown in seen.value {
    invariant facts.keeps_history(old db, db)
    invariant every id: Text {
      loan_of(db, id) is none or loan_of(db, id) == loan_of(old db, id)
    }

    invariant every loan in ended { has_ended(old db, db, loan, ending) }
    invariant lists_only_losses(old db, db, ended, ending)
    invariant if ending is :returned { clears_only_reports_of(old db, db, ended) }
    invariant if are_as_seen(old db, seen.value) {
      ended == seen.value[..done] and every i in done..seen.value.size {
        loan_of(db, seen.value[i].student_id) == seen.value[i].number
      }
    }

    loan = viewer.loan(db, shown.student_id) else continue
    ledger.end(edit db, edit tx, viewer, shown.student_id, loan.number, ending)
    ended.push(ShownLoan { ..shown, number: loan.number })
  }

  seen.check_unchanged(ended, message: loan_has_changed)
}

fn check_doubts(db: State, viewer: Viewer, loans: [ShownLoan]) {
  proved require viewer.is_teacher
  claim succeeds == every loan in loans { has_every_doubt(db, loan) }

  for loan in loans {
    if not doubts_about(db, viewer, loan.number).all(report => loan.doubts.has(report)) {
      fail calls.invalid(
        "A new report puts #{loan.number} in doubt, so nothing was returned. Please look again."
      )
    }
  }
}

spec fn has_every_doubt(db: State, loan: ShownLoan) -> Bool {
  every id: Text {
    if facts.casts_doubt(db, id, loan.number) {
      any report in loan.doubts {
        report.student_id == id and report.found == facts.found_by(db, id)
      }
    }
  }
}

spec fn clears_only_reports_of(before: State, after: State, loans: [ShownLoan]) -> Bool {
  every id: Text {
    if any loan in loans { facts.found_by(before, id) == loan.number } {
      after.reports.row(id) is none
    } else {
      identical(after.reports.row(id), before.reports.row(id))
    }
  }
}

spec fn lists_only_losses(before: State, after: State, loans: [ShownLoan], ending: Ending) -> Bool {
  every number: Number {
    if ending is :lost and any loan in loans { loan.number == number } {
      facts.is_missing(after, number)
    } else {
      identical(after.missing.row(number), before.missing.row(number))
    }
  }
}

spec fn are_as_seen(db: State, loans: [ShownLoan]) -> Bool {
  every i in 0..loans.size {
    loan_of(db, loans[i].student_id) == loans[i].number
      and has_every_doubt(db, loans[i])
      and every j in 0..i { loans[j].student_id != loans[i].student_id }
  }
}

spec fn has_ended(before: State, after: State, loan: ShownLoan, ending: Ending) -> Bool {
  loan_of(before, loan.student_id) == loan.number
    and loan_of(after, loan.student_id) is none
    and facts.has_new_line(before, after, loan.student_id, loan.number, :ended(ending))
}
