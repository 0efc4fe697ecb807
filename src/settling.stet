// The ways in which a teacher settles a mix-up.
part proofs/settling

import calls { Seen }
import server/backend { Staff, Tx }
import ../share/limits { Number }
import ./access { Viewer }
import ./facts { is_among, loan_of }
import ./ledger
import ./mixups { Acceptance, Link, link_of }
import ./reports
import ./rows { LoanChange }
import ./state { State }

const has_changed = "A report or a loan has changed since you saw this mix-up, so nothing was saved. Please look again."

// Each student in a circle keeps the calculator that she has.
export mutation accept(staff: Staff, edit db: State, edit tx: Tx, seen: Seen<List<Link>>) {
  // Every circle is accepted, and nothing else is.
  claim if succeeds { facts.is_circle(old db, seen.value) }
  claim if facts.is_consistent(old db) and facts.is_circle(old db, seen.value) { succeeds }

  // No report in it has changed since the teacher saw it, and no second student has reported one of
  // its numbers.
  claim if succeeds {
    every link in seen.value {
      facts.is_current(old db, link) and facts.is_undisputed(old db, link)
    }
  }

  // Each of its students now has the calculator that she reported on loan.
  claim if succeeds {
    every link in seen.value { loan_of(db, link.student_id) == link.found }
  }

  // Her history says so, and which one she had before.
  claim if succeeds {
    every link in seen.value { has_reassigned_line(old db, db, link) }
  }

  // Nobody outside it gains or loses one.
  claim every id: Text {
    is_among(seen.value, id) or loan_of(db, id) == loan_of(old db, id)
  }

  // No calculator ends up on loan to two students.
  claim if facts.is_consistent(old db) { facts.is_consistent(db) }

  // Only loans and their history change, and nothing does if it's refused.
  claim identical(db, State { ..old db, loans: db.loans, history: db.history })
  claim if fails { identical(db, old db) }

  viewer = access.teacher(staff)
  check_links(db, viewer, seen)

  // Its links can be as they were while someone outside it has reported one of its numbers.
  if not mixups.find(db, viewer).circles.any(circle => circle.links == seen.value) {
    fail calls.invalid(has_changed)
  }

  prove every i in 0..seen.value.size {
    seen.value[i].found == seen.value[if i + 1 < seen.value.size { i + 1 } else { 0 }].issued
  }

  reassign_all(edit db, edit tx, seen.value)
}

// Her history has gained a line that says that she kept one calculator in place of another.
spec fn has_reassigned_line(before: State, after: State, link: Link) -> Bool {
  link.issued is some(issued)
    and facts.has_new_line(before, after, link.student_id, link.found, :reassigned(issued))
}

fn reassign_all(edit db: State, edit tx: Tx, links: [Link]) {
  proved require every a in links {
    every b in links { a.student_id != b.student_id or a.found == b.found }
  }

  claim every link in links { loan_of(db, link.student_id) == link.found }
  claim every link in links { has_reassigned_line(old db, db, link) }
  claim every id: Text {
    is_among(links, id) or identical(db.loans.row(id), (old db).loans.row(id))
  }

  claim identical(db, State { ..old db, loans: db.loans, history: db.history })

  for done, link in links {
    invariant every i in 0..done { loan_of(db, links[i].student_id) == links[i].found }
    invariant facts.keeps_history(old db, db)
    invariant every i in 0..done { has_reassigned_line(old db, db, links[i]) }

    (some(issued), some(found)) = (link.issued, link.found) else panic("a circle has no gaps")
    ledger.reassign(edit db, edit tx, link.student_id, issued, found)
  }
}

// How many circles were accepted, and how many calculators that reassigned.
pub data Tally { circles: Int, calculators: Int }

// Accepts each of these circles that `accept` would. It leaves out the rest, so that one student's
// new report doesn't hold up everyone else.
export mutation accept_all(
  staff: Staff,
  edit db: State,
  edit tx: Tx,
  seen: List<List<Link>>,
) -> Tally {
  spec is_valid = facts.is_consistent(old db)

  // No report can make it fail.
  claim if is_valid { succeeds }

  // Each circle that's as the teacher saw it gets the loans and the history that `accept` gives.
  claim if is_valid {
    every circle in seen {
      if facts.is_circle(old db, circle) {
        every link in circle {
          loan_of(db, link.student_id) == link.found and has_reassigned_line(old db, db, link)
        }
      }
    }
  }

  // Nobody else's loan changes, so none does for a report that the teacher hasn't seen.
  claim every id: Text {
    is_in_seen_circle(old db, seen, id) or identical(db.loans.row(id), (old db).loans.row(id))
  }

  // No calculator drops out of sight, is lent twice, or ends up both on loan and missing.
  claim if is_valid { facts.is_accounted_for(old db, db) }

  // The reports and the missing list stay as they are.
  claim identical(db, State { ..old db, loans: db.loans, history: db.history })

  circles = unchanged_circles(db, access.teacher(staff), seen)
  links = circles.flat_map(circle => circle)
  proof join_circles(db, circles, links)
  reassign_all(edit db, edit tx, links)
  prove if is_valid { facts.is_accounted_for(old db, db) } by {
    circles_lose_nothing(old db, db, links)
  }

  Tally { circles: circles.size, calculators: links.size }
}

fn unchanged_circles(db: State, viewer: Viewer, seen: [List<Link>]) -> List<List<Link>> {
  proved require viewer.is_teacher
  claim if facts.is_consistent(db) { succeeds }
  claim if succeeds {
    every circle in result { facts.is_circle(db, circle) and seen.has(circle) }
  }

  claim if succeeds and facts.is_consistent(db) {
    every circle in seen {
      if facts.is_circle(db, circle) { result.has(circle) }
    }
  }

  wanted = Set.of(seen)
  mixups.find(db, viewer).circles.map(circle => circle.links).filter(links => wanted.has(links))
}

spec fn is_in_seen_circle(db: State, seen: [List<Link>], student_id: Str) -> Bool {
  any circle in seen { facts.is_circle(db, circle) and is_among(circle, student_id) }
}

// Each student in a chain keeps what she has, and its first student's calculator goes missing.
export mutation accept_chain(staff: Staff, edit db: State, edit tx: Tx, seen: Seen<Acceptance>) {
  spec chain = seen.value.links
  spec is_valid = facts.is_consistent(old db)

  // Every such chain is accepted if it's as the teacher saw it, and nothing else is.
  claim if is_valid {
    succeeds == (facts.can_be_accepted(old db, chain) and facts.is_as_seen(old db, seen.value))
  }

  // Each of its students now has on loan what she reported, and her history says how.
  claim if succeeds and is_valid {
    every link in chain {
      loan_of(db, link.student_id) == link.found
        and has_chain_line(old db, db, link, chain.size == 1)
    }
  }

  claim every id: Text {
    is_among(chain, id) or loan_of(db, id) == loan_of(old db, id)
  }

  // Its first student's calculator joins the missing list, and its last student's leaves.
  claim if succeeds and is_valid { lists_its_ends(old db, db, chain) }

  // No calculator drops out of sight, is lent twice, or ends up both on loan and missing.
  claim if is_valid { facts.is_accounted_for(old db, db) }

  // The reports stay as they are, and nothing changes if it's refused.
  claim identical(db, State { ..old db, loans: db.loans, history: db.history, missing: db.missing })
  claim if fails { identical(db, old db) }

  links = seen.value.links
  seen.check_unchanged(mixups.acceptance_of(db, links), message: has_changed)
  chains = mixups.find(db, access.teacher(staff)).chains
  if not chains.any(it => it.links == links and mixups.can_accept(it.start, it.end)) {
    fail calls.invalid(has_changed)
  }

  proof nobody_comes_twice(db, links)
  lend_all_as_reported(edit db, edit tx, links)
  update_missing_list(edit db, edit tx, links)
  prove if is_valid { facts.is_accounted_for(old db, db) } by {
    chain_loses_nothing(old db, db, links)
  }
}

fn update_missing_list(edit db: State, edit tx: Tx, links: [Link]) {
  proved require links.size >= 1
  claim lists_its_ends(old db, db, links)
  claim identical(db, State { ..old db, missing: db.missing })

  (first, last) = (links[0], links[links.size - 1])
  if last.found is some(number) { db.missing.remove(number) }
  if first.issued is some(number) {
    ledger.list_as_missing(edit db, edit tx, first.student_id, number)
  }
}

spec fn lists_its_ends(before: State, after: State, links: [Link]) -> Bool {
  links.size >= 1 and every number: Number {
    if links[0].issued == number {
      facts.was_lost_by(after, links[0].student_id, number)
    } else if links[links.size - 1].found == number {
      not facts.is_missing(after, number)
    } else {
      identical(after.missing.row(number), before.missing.row(number))
    }
  }
}

// Her history has gained the line for her part in a chain, where she may also be left with none, or
// have had no loan.
spec fn has_chain_line(before: State, after: State, link: Link, is_alone: Bool) -> Bool {
  if link.found is none {
    change: LoanChange = if is_alone { :ended(:lost) } else { :passed_on }
    facts.has_new_line(before, after, link.student_id, link.issued, change)
  } else if link.issued is none {
    facts.has_new_line(before, after, link.student_id, link.found, :lent)
  } else {
    has_reassigned_line(before, after, link)
  }
}

// This goes from the last student back, so that Look up shows a calculator's keeper as its latest.
fn lend_all_as_reported(edit db: State, edit tx: Tx, links: [Link]) {
  claim if are_different(links) {
    every link in links { loan_of(db, link.student_id) == link.found }
  }

  claim every link in links { has_chain_line(old db, db, link, links.size == 1) }
  claim every id: Text {
    is_among(links, id) or identical(db.loans.row(id), (old db).loans.row(id))
  }

  claim identical(db, State { ..old db, loans: db.loans, history: db.history })

  for done in 0..links.size {
    invariant facts.keeps_history(old db, db)
    invariant every i in links.size - done..links.size {
      has_chain_line(old db, db, links[i], links.size == 1)
    }

    invariant if are_different(links) {
      every i in links.size - done..links.size {
        loan_of(db, links[i].student_id) == links[i].found
      }
    }

    ledger.lend_as_reported(edit db, edit tx, links[links.size - 1 - done], links.size == 1)
  }
}

// Records that each calculator has gone back to its borrower. That settles a circle. It also suits
// a chain whose last student had nothing, and then leaves its first with nothing.
export mutation hand_back(staff: Staff, edit db: State, edit tx: Tx, seen: Seen<List<Link>>) {
  // Every such mix-up can be handed back, if it's as the teacher saw it, and nothing else can.
  claim if facts.is_consistent(old db) { succeeds == facts.can_be_handed_back(old db, seen.value) }

  // Each of its students then has her own calculator, apart from the first of a chain.
  claim if succeeds and facts.is_consistent(old db) {
    every at, link in seen.value {
      if at > 0 or facts.is_circle(old db, seen.value) {
        facts.has_reported(db, link.student_id, loan_of(db, link.student_id))
      } else {
        facts.has_reported(db, link.student_id, none)
      }
    }
  }

  // It changes no loan, no history and no report outside the mix-up, and nothing if it's refused.
  claim identical(db, State { ..old db, reports: db.reports })
  claim every id: Text {
    is_among(seen.value, id) or identical(db.reports.row(id), (old db).reports.row(id))
  }

  claim if fails { identical(db, old db) }

  // It puts none of its students in a conflict.
  claim if succeeds and facts.is_consistent(old db) {
    every link in seen.value {
      every id: Text {
        if id != link.student_id and facts.found_by(db, id) is some(number) {
          facts.found_by(db, link.student_id) != number
        }
      }
    }
  }

  viewer = access.teacher(staff)
  check_links(db, viewer, seen)
  found = mixups.find(db, viewer)
  is_circle = found.circles.any(circle => circle.links == seen.value)
  is_chain = found.chains.any(chain => chain.links == seen.value and chain.end is :empty_handed)
  if not is_circle and not is_chain { fail calls.invalid(has_changed) }

  proof nobody_comes_twice(db, seen.value)
  proof no_outsider_has_one(db, seen.value)
  first_has = if is_circle { seen.value[0].issued } else { none }
  report_own(edit db, edit tx, viewer, seen.value, first_has)
}

// Records that each student but the first has her own calculator.
fn report_own(edit db: State, edit tx: Tx, viewer: Viewer, links: [Link], first_has: Number?) {
  claim if are_different(links) {
    every at, link in links {
      facts.has_reported(db, link.student_id, if at > 0 { link.issued } else { first_has })
    }
  }

  claim every id: Text {
    is_among(links, id) or identical(db.reports.row(id), (old db).reports.row(id))
  }

  claim identical(db, State { ..old db, reports: db.reports })

  for at, link in links {
    reports.save(
      edit db,
      edit tx,
      viewer,
      link.student_id,
      if at > 0 { link.issued } else { first_has },
    )
  }
}

fn check_links(db: State, viewer: Viewer, seen: Seen<List<Link>>) {
  proved require viewer.is_teacher
  claim if every link in seen.value { facts.is_current(db, link) } { succeeds }

  current = seen.value.map(link => link_of(db, viewer, link.student_id))
  seen.check_unchanged(current, message: has_changed)
}
