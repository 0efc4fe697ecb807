// Accepts several circles in one call to the server.
import calls { Seen }
import server/scenarios { TestClient, kill, start }
import ./account { joined }
import ./board
import ./check_days
import ./main { play }
import ./missing
import ./mixups { Link }
import ./people { invited }
import ./rows { LoanChange }
import ./school {
  all_circles, all_records, eight_loans, end_loan, loan_list, record, school_of_eight,
}
import ./settling { Tally }
import ./reports

with scenarios

const two_circles = "Ann 12, Bo 11, Ed 16, Flo 17, Gus 15"
const first_accepted = "Ann 12, Bo 11, Cy 13, Di 14, Ed 15, Flo 16, Gus 17, Hal 18"
const both_accepted = "Ann 12, Bo 11, Cy 13, Di 14, Ed 16, Flo 17, Gus 15, Hal 18"

// Returns each student's lines of history since her first, with the teacher who's named on each.
fn new_lines(teacher: TestClient) -> List<List<(Int, LoanChange, Text)>> {
  all_records(teacher).map(file => {
    file.history.reversed()[1..].map(line => (Int(line.number), line.change, line.teacher))
  })
}

test "circles get the same loans and history whether they're accepted together or one by one" {
  play(() => {
    teacher = school_of_eight(two_circles)
    (colleague, seen) = (invited("kim", :teacher).0, all_circles(teacher))
    if each(true, false) {
      expect colleague.send(Server.settling.accept_all(seen))
        == Tally { circles: 2, calculators: 5 }
    } else {
      for links in seen { colleague.send(Server.settling.accept(Seen.of(links))) }
    }

    kill()
    start([])
    expect loan_list(teacher) == both_accepted
    expect new_lines(teacher) == [
      [(12, :reassigned(11), "kim")],
      [(11, :reassigned(12), "kim")],
      [],
      [],
      [(16, :reassigned(15), "kim")],
      [(17, :reassigned(16), "kim")],
      [(15, :reassigned(17), "kim")],
      [],
    ]
  })
}

test "a circle that has changed since it was seen is left out, even if it has changed back" {
  answers = each("Flo 16", "Flo none", "Flo 16, Flo 17", "Hal 17", "Ed 17, Flo 15, Gus 16")
  play(() => {
    teacher = school_of_eight(two_circles)
    seen = all_circles(teacher)
    record(teacher, answers)
    expect teacher.send(Server.settling.accept_all(seen)) == Tally { circles: 1, calculators: 2 }
    expect loan_list(teacher) == first_accepted
  })
}

test "other reports hold up no circle, and one that forms later isn't accepted unseen" {
  answers = each("Hal 18", "Flo 17", "Hal 17, Hal 18", "Cy 14, Di 13")
  play(() => {
    teacher = school_of_eight(two_circles)
    seen = all_circles(teacher)
    record(teacher, answers)
    expect teacher.send(Server.settling.accept_all(seen)) == Tally { circles: 2, calculators: 5 }
    expect loan_list(teacher) == both_accepted
  })
}

test "no circle from the last check is accepted, though the same answers have come in again" {
  play(() => {
    teacher = school_of_eight(two_circles)
    seen = all_circles(teacher)
    teacher.send(Server.check_days.start(1, "April check"))
    for link in seen.flat_map(links => links) {
      teacher.send(Server.reports.record(2, link.student_id, link.found))
    }

    expect teacher.send(Server.settling.accept_all(seen)) == Tally { circles: 0, calculators: 0 }
    expect loan_list(teacher) == eight_loans and all_circles(teacher).size == 2
  })
}

test "reports, chains, conflicts and the missing list are left as they were" {
  play(() => {
    teacher = school_of_eight("Ann 12, Bo 11, Ed 16, Flo none, Gus 18, Hal 18")
    end_loan(teacher, "Cy", :lost)
    record(teacher, "Di 13")
    before = teacher.send(Server.board.show())
    entries = teacher.send(Server.missing.list())
    _ = teacher.send(Server.settling.accept_all(all_circles(teacher)))

    after = teacher.send(Server.board.show())
    expect after.students.map(it => it.found) == before.students.map(it => it.found)
    expect after.mixups == mixups.Mixups { ..before.mixups, circles: [] }
    expect entries.size == 1 and teacher.send(Server.missing.list()) == entries
  })
}

test "only whole circles are accepted, each just once, and only from a teacher" {
  play(() => {
    teacher = school_of_eight("{two_circles}, Cy 14, Di none")
    [swap, ring] = all_circles(teacher) else panic("there are two circles")
    chain = copy teacher.send(Server.board.show()).mixups.chains[0].links
    expect joined("ann").send(Server.settling.accept_all([swap, ring])) fails e
      and e.kind is :forbidden

    sent: List<List<Link>> = [[], ring[..2].list(), swap + ring, chain, swap, swap]
    expect teacher.send(Server.settling.accept_all(sent)) == Tally { circles: 1, calculators: 2 }
    expect teacher.send(Server.settling.accept_all(sent)) == Tally { circles: 0, calculators: 0 }
    expect loan_list(teacher) == first_accepted
    expect new_lines(teacher).map(lines => lines.size) == [1, 1, 0, 0, 0, 0, 0, 0]
  })
}

test "a crash or a failing disk saves all of the circles or none, and a retry gets the true tally" {
  set_time_limit(2m)
  play(() => {
    teacher = school_of_eight(two_circles)
    same_call = teacher.with_header("idempotency-key", "k1")
    accepting = Server.settling.accept_all(all_circles(teacher))
    _ = simulate(() => same_call.post_call(accepting))
    expect loan_list(teacher) == eight_loans or loan_list(teacher) == both_accepted
    expect same_call.send(accepting) == Tally { circles: 2, calculators: 5 }
    expect loan_list(teacher) == both_accepted
  })
}
