// The ways in which a teacher settles a mix-up.
part proofs/settling

import calls { Seen }
import server/backend { Staff, Tx }
import ../share/limits { Number }
import ./access { Viewer }
import ./facts { is_among, loan_of }
import ./ledger
import ./mixups { Acceptance, Link, link_of }
import ./reports
import ./state { State }

const has_changed = "A report or a loan has changed since you saw this mix-up, so nothing was saved. Please look again."

// Each student in a circle keeps the calculator that she has.
export mutation accept(staff: Staff, edit db: State, edit tx: Tx, seen: Seen<List<Link>>) {
  // Every circle is accepted, and nothing else is.
  claim if succeeds { facts.is_circle(old db, seen.value) }
  claim if facts.is_consistent(old db) and facts.is_circle(old db, seen.value) { succeeds }

  // No report in it has changed since the teacher saw it, and no second student has reported one of
  // its numbers.
  claim if succeeds {
    every link in seen.value {
      facts.is_current(old db, link) and facts.is_undisputed(old db, link)
    }
  }

  // Each of its students now has the calculator that she reported on loan.
  claim if succeeds {
    every link in seen.value { loan_of(db, link.student_id) == link.found }
  }

  // Her history says so, and which one she had before.
  claim if succeeds {
    every link in seen.value { is_in_history(old db, db, link) }
  }

  // Nobody outside it gains or loses one.
  claim every id: Text {
    is_among(seen.value, id) or loan_of(db, id) == loan_of(old db, id)
  }

  // No calculator ends up on loan to two students.
  claim if facts.is_consistent(old db) { facts.is_consistent(db) }

  // Only loans and their history change, and nothing does if it's refused.
  claim identical(db, State { ..old db, loans: db.loans, history: db.history })
  claim if fails { identical(db, old db) }

  viewer = access.teacher(staff)
  check_links(db, viewer, seen)

  // Its links can be as they were while someone outside it has reported one of its numbers.
  if not mixups.find(db, viewer).circles.any(circle => circle.links == seen.value) {
    fail calls.invalid(has_changed)
  }

  prove every i in 0..seen.value.size {
    seen.value[i].found == seen.value[if i + 1 < seen.value.size { i + 1 } else { 0 }].issued
  }

  reassign_all(edit db, edit tx, seen.value)
}

spec fn is_in_history(before: State, after: State, link: Link) -> Bool {
  link.issued is some(issued)
    and facts.has_new_line(before, after, link.student_id, link.found, :reassigned(issued))
}

fn reassign_all(edit db: State, edit tx: Tx, links: [Link]) {
  proved require every a in links {
    every b in links { a.student_id != b.student_id or a.found == b.found }
  }

  claim every link in links { loan_of(db, link.student_id) == link.found }
  claim every link in links { is_in_history(old db, db, link) }
  claim every id: Text {
    is_among(links, id) or loan_of(db, id) == loan_of(old db, id)
  }

  claim identical(db, State { ..old db, loans: db.loans, history: db.history })

  for done, link in links {
    invariant every i in 0..done { loan_of(db, links[i].student_id) == links[i].found }
    invariant facts.keeps_history(old db, db)
    invariant every i in 0..done { is_in_history(old db, db, links[i]) }

    (some(issued), some(found)) = (link.issued, link.found) else panic("a circle has no gaps")
    ledger.reassign(edit db, edit tx, link.student_id, issued, found)
  }
}

// Each student in a chain keeps what she has, and its first student's calculator goes missing.
export mutation accept_chain(staff: Staff, edit db: State, edit tx: Tx, seen: Seen<Acceptance>) {
  links = seen.value.links
  seen.check_unchanged(mixups.acceptance_of(db, links), message: has_changed)
  chains = mixups.find(db, access.teacher(staff)).chains
  if not chains.any(chain => chain.links == links and mixups.can_accept(chain.start, chain.end)) {
    fail calls.invalid(has_changed)
  }

  // This goes from the last student back, so that Look up shows a calculator's keeper as its latest.
  for link in reverse links {
    ledger.lend_as_reported(edit db, edit tx, link, links.size == 1)
  }

  (first, last) = (links[0], links[links.size - 1])
  if last.found is some(number) { db.missing.remove(number) }
  if first.issued is some(number) {
    ledger.list_as_missing(edit db, edit tx, first.student_id, number)
  }
}

// Records that each calculator has gone back to its borrower. That settles a circle. It also suits
// a chain whose last student had nothing, and then leaves its first with nothing.
export mutation hand_back(staff: Staff, edit db: State, edit tx: Tx, seen: Seen<List<Link>>) {
  // Every such mix-up can be handed back, if it's as the teacher saw it, and nothing else can.
  claim if facts.is_consistent(old db) { succeeds == facts.can_be_handed_back(old db, seen.value) }

  // Each of its students then has her own calculator, apart from the first of a chain.
  claim if succeeds and facts.is_consistent(old db) {
    every at, link in seen.value {
      if at > 0 or facts.is_circle(old db, seen.value) {
        facts.has_reported(db, link.student_id, loan_of(db, link.student_id))
      } else {
        facts.has_reported(db, link.student_id, none)
      }
    }
  }

  // It changes no loan, no history and no report outside the mix-up, and nothing if it's refused.
  claim identical(db, State { ..old db, reports: db.reports })
  claim every id: Text {
    is_among(seen.value, id) or identical(db.reports.row(id), (old db).reports.row(id))
  }

  claim if fails { identical(db, old db) }

  // It puts none of its students in a conflict.
  claim if succeeds and facts.is_consistent(old db) {
    every link in seen.value {
      every id: Text {
        if id != link.student_id and facts.found_by(db, id) is some(number) {
          facts.found_by(db, link.student_id) != number
        }
      }
    }
  }

  viewer = access.teacher(staff)
  check_links(db, viewer, seen)
  found = mixups.find(db, viewer)
  is_circle = found.circles.any(circle => circle.links == seen.value)
  is_chain = found.chains.any(chain => chain.links == seen.value and chain.end is :empty_handed)
  if not is_circle and not is_chain { fail calls.invalid(has_changed) }

  proof nobody_comes_twice(db, seen.value)
  proof no_outsider_has_one(db, seen.value)
  first_has = if is_circle { seen.value[0].issued } else { none }
  report_own(edit db, edit tx, viewer, seen.value, first_has)
}

// Records that each student but the first has her own calculator.
fn report_own(edit db: State, edit tx: Tx, viewer: Viewer, links: [Link], first_has: Number?) {
  claim if are_different(links) {
    every at, link in links {
      facts.has_reported(db, link.student_id, if at > 0 { link.issued } else { first_has })
    }
  }

  claim every id: Text {
    is_among(links, id) or identical(db.reports.row(id), (old db).reports.row(id))
  }

  claim identical(db, State { ..old db, reports: db.reports })

  for at, link in links {
    reports.save(
      edit db,
      edit tx,
      viewer,
      link.student_id,
      if at > 0 { link.issued } else { first_has },
    )
  }
}

fn check_links(db: State, viewer: Viewer, seen: Seen<List<Link>>) {
  proved require viewer.is_teacher
  claim if every link in seen.value { facts.is_current(db, link) } { succeeds }

  current = seen.value.map(link => link_of(db, viewer, link.student_id))
  seen.check_unchanged(current, message: has_changed)
}
