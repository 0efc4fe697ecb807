// The two ways in which a teacher settles a mix-up.
import calls { Seen }
import server/backend { Staff, Tx }
import ./access { Viewer }
import ./ledger
import ./mixups { Link, link_of }
import ./reports
import ./state { State }

const has_changed = "A report or a loan has changed since you saw this mix-up, so nothing was saved. Please look again."

// Each student in a circle keeps the calculator that she has.
export mutation accept(staff: Staff, edit db: State, edit tx: Tx, seen: Seen<List<Link>>) {
  viewer = access.teacher(staff)
  check_links(db, viewer, seen)

  // Its links can be as they were while someone outside it has reported one of its numbers.
  if not mixups.find(db, viewer).circles.any(circle => circle.links == seen.value) {
    fail calls.invalid(has_changed)
  }

  for link in seen.value {
    (some(issued), some(found)) = (link.issued, link.found) else panic("a circle has no gaps")
    ledger.reassign(edit db, edit tx, link.student_id, issued, found)
  }
}

// Records that each calculator has gone back to its borrower. That settles a circle. It also suits
// a chain whose last student had nothing, and then leaves its first with nothing.
export mutation hand_back(staff: Staff, edit db: State, edit tx: Tx, seen: Seen<List<Link>>) {
  viewer = access.teacher(staff)
  check_links(db, viewer, seen)
  found = mixups.find(db, viewer)
  is_circle = found.circles.any(circle => circle.links == seen.value)
  is_chain = found.chains.any(chain => chain.links == seen.value and chain.end is :empty_handed)
  if not is_circle and not is_chain { fail calls.invalid(has_changed) }

  for at, link in seen.value {
    gets_her_own = is_circle or at > 0
    reports.save(
      edit db,
      edit tx,
      viewer,
      link.student_id,
      if gets_her_own { link.issued } else { none },
    )
  }
}

fn check_links(db: State, viewer: Viewer, seen: Seen<List<Link>>) {
  current = seen.value.map(link => link_of(db, viewer, link.student_id))
  seen.check_unchanged(current, message: has_changed)
}
