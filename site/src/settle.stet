// Settles a mix-up, once the teacher has confirmed what each of its students will then have.
import calls { Seen }
import widgets/dialog
import widgets/toasts
import ../../src/borrowers { Borrower }
import ../../src/mixups { Circle, Link }
import ../../src/settling

pub action accept(circle: Circle) {
  overlap if running

  outcome = circle.students.filter_map(it => some("{it.name} keeps #{try it.found}.")).join(" ")
  if await dialog.confirm("Make this the new assignment?", outcome, accept: "Reassign") {
    // allow(unchecked-edit): this is the circle that the question spelled out.
    await Server.settling.accept(Seen.of(circle.links))
    toasts.show("{circle.students.size} calculators were reassigned.", kind: :success)
  }
}

// `takers` are the students who get their own calculators back.
pub action hand_back(takers: List<Borrower>, links: List<Link>) {
  overlap if running

  outcome = takers.filter_map(it => some("{it.name} has #{try it.issued}.")).join(" ")
  if await dialog.confirm("Do they have their own again?", outcome, accept: "Yes, they do") {
    // allow(unchecked-edit): these are the handovers that the question spelled out.
    await Server.settling.hand_back(Seen.of(links))
    toasts.show("Their reports are up to date.", kind: :success)
  }
}
