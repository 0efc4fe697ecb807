// The two ways in which a teacher settles a mix-up.
import calls { Seen }
import server/backend { Staff, Tx }
import server/private_rows
import ./access { Viewer }
import ./ledger
import ./mixups { Link, link_of }
import ./reports
import ./state { State }

const has_changed = "A report or a loan has changed since you saw this mix-up, so nothing was saved. Please look again."

// Each student in a circle keeps the calculator that she has.
export mutation accept(staff: Staff, edit db: State, edit tx: Tx, seen: Seen<List<Link>>) {
  // No report in the circle has changed since the teacher saw it.
  claim if succeeds {
    every link in seen.value { is_as_reported(old db, link) }
  }

  // Each of its students now has the calculator that she reported on loan.
  claim if succeeds {
    every link in seen.value { loan_of(db, link.student_id) == link.found }
  }

  // Nobody outside it gains or loses one.
  claim every id: Text {
    is_among(seen.value, id) or loan_of(db, id) == loan_of(old db, id)
  }

  viewer = access.teacher(staff)
  check_links(db, viewer, seen)

  // Its links can be as they were while someone outside it has reported one of its numbers.
  if not mixups.find(db, viewer).circles.any(circle => circle.links == seen.value) {
    fail calls.invalid(has_changed)
  }

  reassign_all(edit db, edit tx, seen.value)
}

fn reassign_all(edit db: State, edit tx: Tx, links: [Link]) {
  proved require every a in links {
    every b in links { a.student_id != b.student_id or a.found == b.found }
  }

  claim every link in links { loan_of(db, link.student_id) == link.found }
  claim every id: Text {
    is_among(links, id) or loan_of(db, id) == loan_of(old db, id)
  }

  for done, link in links {
    invariant every i in 0..done { loan_of(db, links[i].student_id) == links[i].found }

    (some(issued), some(found)) = (link.issued, link.found) else panic("a circle has no gaps")
    ledger.reassign(edit db, edit tx, link.student_id, issued, found)
  }
}

// Records that each calculator has gone back to its borrower. That settles a circle. It also suits
// a chain whose last student had nothing, and then leaves its first with nothing.
export mutation hand_back(staff: Staff, edit db: State, edit tx: Tx, seen: Seen<List<Link>>) {
  viewer = access.teacher(staff)
  check_links(db, viewer, seen)
  found = mixups.find(db, viewer)
  is_circle = found.circles.any(circle => circle.links == seen.value)
  is_chain = found.chains.any(chain => chain.links == seen.value and chain.end is :empty_handed)
  if not is_circle and not is_chain { fail calls.invalid(has_changed) }

  for at, link in seen.value {
    gets_her_own = is_circle or at > 0
    reports.save(
      edit db,
      edit tx,
      viewer,
      link.student_id,
      if gets_her_own { link.issued } else { none },
    )
  }
}

fn check_links(db: State, viewer: Viewer, seen: Seen<List<Link>>) {
  current = seen.value.map(link => link_of(db, viewer, link.student_id))
  seen.check_unchanged(current, message: has_changed)
}

// ## For the claims, which read the saved rows for themselves

spec fn loan_of(db: State, student_id: Str) -> Int? {
  stored = try db.loans.row(student_id)
  stored.read(private_rows.read_as(stored.owner))?.number
}

spec fn is_as_reported(db: State, link: Link) -> Bool {
  db.reports.row(link.student_id) is some(stored)
    and stored.read(private_rows.read_as(stored.owner)) is some(report)
    and link.found == report.found
    and link.revision == report.revision
}

spec fn is_among(links: [Link], student_id: Str) -> Bool {
  any link in links { link.student_id == student_id }
}
