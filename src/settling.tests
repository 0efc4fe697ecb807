import sim
import tasks
import server/scenarios { TestClient, kill, start }
import ./account { joined }
import ./board
import ./check_days
import ./loans
import ./main { play }
import ./school {
  accept_first_circle, first_circle, first_loans, loan_list, named, record, school_during_check,
}

with scenarios

// Ann, Di and Bo are in a circle across both classes, and Ed and Flo in another.
const two_circles = "Ann 14, Di 12, Bo 11, Ed 16, Flo 15"
const first_accepted = "Ann 14, Bo 11, Cy 13, Di 12, Ed 15, Flo 16"

fn shown(teacher: TestClient) -> mixups.Mixups { teacher.send(Server.board.show()).mixups }

test "accepting a circle reassigns its calculators and no others, and that outlasts a restart" {
  play(() => {
    teacher = school_during_check(two_circles)
    accept_first_circle(teacher)
    kill()
    start([])
    expect loan_list(teacher) == first_accepted
    expect shown(teacher).circles.flat_map(it => it.students.map(student => student.name))
      == ["Flo", "Ed"]
  })
}

test "a circle isn't settled once a report that bears on it has changed" {
  play(() => {
    teacher = school_during_check(two_circles)
    seen = first_circle(teacher)
    record(teacher, each("Di 13", "Di none", "Di 13, Di 12", "Cy 12", "Ann 12, Di 11, Bo 14"))
    expect teacher.send(Server.settling.accept(seen)) fails e and e.message == has_changed
    expect teacher.send(Server.settling.hand_back(seen)) fails e and e.message == has_changed
    expect loan_list(teacher) == first_loans
  })
}

test "a report elsewhere, or the same answer again, doesn't hold up a circle" {
  play(() => {
    teacher = school_during_check(two_circles)
    seen = first_circle(teacher)
    record(teacher, "Cy 13, Ed 15, Di 12")
    teacher.send(Server.settling.accept(seen))
    expect loan_list(teacher) == first_accepted
  })
}

test "a circle isn't accepted once one of its loans has ended, or a new check has started" {
  play(() => {
    teacher = school_during_check(two_circles)
    seen = first_circle(teacher)
    if each(true, false) {
      teacher.send(Server.check_days.start(1, "April check"))
    } else {
      bos = loans.ShownLoan { student_id: named(teacher, "Bo").id, number: 12 }
      teacher.send(Server.loans.end(Seen.of([bos]), :mistake))
    }

    expect teacher.send(Server.settling.accept(seen)) fails e and e.message == has_changed
    expect named(teacher, "Ann").issued == 11
  })
}

test "nothing but one whole circle is accepted, and only from a teacher" {
  play(() => {
    teacher = school_during_check("{two_circles}, Gus 13")
    links = copy first_circle(teacher).value
    forgeries: List<List<Link>> = [
      [],
      links[..2].list(),
      links + links,
      shown(teacher).chains[0].links,
    ]
    for forged in forgeries {
      expect teacher.send(Server.settling.accept(Seen.of(forged))) fails e and e.kind is :invalid
      expect teacher.send(Server.settling.hand_back(Seen.of(forged))) fails e and e.kind is :invalid
    }

    expect joined("ann").send(Server.settling.accept(Seen.of(links))) fails e
      and e.kind is :forbidden
    expect loan_list(teacher) == first_loans
  })
}

test "handing back leaves the loans alone, and the first student of a chain with nothing" {
  play(() => {
    teacher = school_during_check("Ann 12, Bo 11, Cy 14, Di 15, Ed none")
    teacher.send(Server.settling.hand_back(first_circle(teacher)))
    teacher.send(Server.settling.hand_back(Seen.of(shown(teacher).chains[0].links)))
    expect teacher.send(Server.loans.list()).map(it => it.status)
      == [:has_own, :has_own, :empty_handed, :has_own, :has_own, :waiting, :no_loan]
    expect loan_list(teacher) == first_loans
  })
}

// Each seed runs the calls in another order.
test "if two teachers and a student act at once, a circle is settled once at most, and whole" (
  _seed: sim.Seed,
) {
  play(() => {
    (teacher, bo) = (school_during_check(two_circles), joined("bo"))
    seen = first_circle(teacher)
    worked = simulate(only: [], () => tasks.map_index(3, who => match who {
      0 => teacher.post_call(Server.settling.accept(seen))
      1 => teacher.post_call(Server.settling.hand_back(seen))
      else => bo.post_call(Server.reports.send(1, 13))
    })).map(reply => reply.status() == 200)

    expect worked[2] and not (worked[0] and worked[1])
    expect loan_list(teacher) == if worked[0] { first_accepted } else { first_loans }
  })
}

test "a crash or a failing disk never leaves a circle half accepted" {
  set_time_limit(2m)
  play(() => {
    teacher = school_during_check(two_circles)
    (same_call, accepting) =
      (teacher.with_header("idempotency-key", "k1"), Server.settling.accept(first_circle(teacher)))
    _ = simulate(() => same_call.post_call(accepting))
    expect loan_list(teacher) == first_loans or loan_list(teacher) == first_accepted
    same_call.send(accepting)
    expect loan_list(teacher) == first_accepted
  })
}
