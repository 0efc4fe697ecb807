// Accepting a circle, and swapping back. accept_all.tests accepts several at once.
import calls { Seen }
import sim
import tasks
import test_tabs { css }
import server/scenarios { TestClient, becomes_true, kill, start, wait }
import ./account { joined }
import ./board
import ./check_days
import ./loans
import ./main { play }
import ./mixups { Link }
import ./reports
import ./school {
  accept_first_circle, first_circle, first_loans, handovers, loan_list, named, record,
  school_during_check,
}
import ./settling

with scenarios

// ## On the server

// Ann, Di and Bo are in a circle across both classes, and Ed and Flo in another.
const two_circles = "Ann 14, Di 12, Bo 11, Ed 16, Flo 15"
const first_accepted = "Ann 14, Bo 11, Cy 13, Di 12, Ed 15, Flo 16"
const has_changed = "A report or a loan has changed since you saw this mix-up, so nothing was saved. Please look again."

fn shown(teacher: TestClient) -> mixups.Mixups { teacher.send(Server.board.show()).mixups }

test "accepting a circle reassigns its calculators and no others, and that outlasts a restart" {
  play(() => {
    teacher = school_during_check(two_circles)
    accept_first_circle(teacher)
    kill()
    start([])
    expect loan_list(teacher) == first_accepted
    expect shown(teacher).circles.flat_map(it => it.students.map(student => student.name))
      == ["Flo", "Ed"]
  })
}

test "a circle isn't settled once a report that bears on it has changed" {
  play(() => {
    teacher = school_during_check(two_circles)
    seen = first_circle(teacher)
    record(teacher, each("Di 13", "Di none", "Di 13, Di 12", "Cy 12", "Ann 12, Di 11, Bo 14"))
    expect teacher.send(Server.settling.accept(seen)) fails e and e.message == has_changed
    expect teacher.send(Server.settling.hand_back(seen)) fails e and e.message == has_changed
    expect loan_list(teacher) == first_loans
  })
}

test "a report elsewhere, or the same answer again, doesn't hold up a circle" {
  play(() => {
    teacher = school_during_check(two_circles)
    seen = first_circle(teacher)
    record(teacher, "Cy 13, Ed 15, Di 12")
    teacher.send(Server.settling.accept(seen))
    expect loan_list(teacher) == first_accepted
  })
}

test "a circle isn't accepted once one of its loans has ended, or a new check has started" {
  play(() => {
    teacher = school_during_check(two_circles)
    seen = first_circle(teacher)
    if each(true, false) {
      teacher.send(Server.check_days.start(1, "April check"))
    } else {
      bos = loans.ShownLoan { student_id: named(teacher, "Bo").id, number: 12 }
      teacher.send(Server.loans.end(Seen.of([bos]), :mistake))
    }

    expect teacher.send(Server.settling.accept(seen)) fails e and e.message == has_changed
    expect named(teacher, "Ann").issued == 11
  })
}

test "nothing but one whole circle is accepted, and only from a teacher" {
  play(() => {
    teacher = school_during_check("{two_circles}, Gus 13")
    links = copy first_circle(teacher).value
    forgeries: List<List<Link>> = [
      [],
      links[..2].list(),
      links + links,
      shown(teacher).chains[0].links,
    ]
    for forged in forgeries {
      expect teacher.send(Server.settling.accept(Seen.of(forged))) fails e and e.kind is :invalid
      expect teacher.send(Server.settling.hand_back(Seen.of(forged))) fails e and e.kind is :invalid
    }

    expect joined("ann").send(Server.settling.accept(Seen.of(links))) fails e
      and e.kind is :forbidden
    expect loan_list(teacher) == first_loans
  })
}

test "handing back leaves the loans alone, and the first student of a chain with nothing" {
  play(() => {
    teacher = school_during_check("Ann 12, Bo 11, Cy 14, Di 15, Ed none")
    teacher.send(Server.settling.hand_back(first_circle(teacher)))
    teacher.send(Server.settling.hand_back(Seen.of(shown(teacher).chains[0].links)))
    expect teacher.send(Server.loans.list()).map(it => it.status)
      == [:has_own, :has_own, :empty_handed, :has_own, :has_own, :waiting, :no_loan]
    expect loan_list(teacher) == first_loans
  })
}

// Each seed runs the calls in another order.
test "if two teachers and a student act at once, a circle is settled once at most, and whole" (
  _seed: sim.Seed,
) {
  play(() => {
    (teacher, bo) = (school_during_check(two_circles), joined("bo"))
    seen = first_circle(teacher)
    worked = simulate(only: [], () => tasks.map_index(3, who => match who {
      0 => teacher.post_call(Server.settling.accept(seen))
      1 => teacher.post_call(Server.settling.hand_back(seen))
      else => bo.post_call(Server.reports.send(1, 13))
    })).map(reply => reply.status() == 200)

    expect worked[2] and not (worked[0] and worked[1])
    expect loan_list(teacher) == if worked[0] { first_accepted } else { first_loans }
  })
}

test "a crash or a failing disk never leaves a circle half accepted" {
  set_time_limit(2m)
  play(() => {
    teacher = school_during_check(two_circles)
    (same_call, accepting) =
      (teacher.with_header("idempotency-key", "k1"), Server.settling.accept(first_circle(teacher)))
    _ = simulate(() => same_call.post_call(accepting))
    expect loan_list(teacher) == first_loans or loan_list(teacher) == first_accepted
    same_call.send(accepting)
    expect loan_list(teacher) == first_accepted
  })
}

// ## On the page

const accept_anns = "Accept as the new assignment: Ann"

test "a teacher accepts a circle, and its students see their new loans" with test_tabs {
  play(() => {
    teacher = school_during_check("Ann 14, Di 12, Bo 11")
    (tab, anns) = (teacher.open_tab("/check"), joined("ann").open_tab("/"))
    expect handovers(tab) == ["Ann #14 Di", "Di #12 Bo", "Bo #11 Ann"]
    expect tab.texts(css(".ring .spot")) == ["A", "#14", "D", "#12", "B", "#11"]
    expect tab.is_visible("Ms. Rivera, room 114") and tab.is_visible("Mr. Okafor")

    tab.click(accept_anns)
    expect tab.is_visible("Ann keeps #14. Di keeps #12. Bo keeps #11.")
    tab.set_network(each(:ok, :lost_reply(1)))
    tab.click("Reassign")
    wait(45s)
    expect handovers(tab).is_empty() and not tab.has_text(css("body"), "has changed")
    expect loan_list(teacher) == "Ann 14, Bo 11, Cy 13, Di 12, Ed 15, Flo 16"
    expect anns.is_visible("#14 is yours")
      and anns.has_text(css("main"), "Recorded by Department head")
    expect anns.texts(css(".history span")) == ["Kept #14 in place of #11", "Borrowed #11"]
  })
}

test "a circle of six is drawn, and one of seven is only listed" with test_tabs {
  (last_answers, size, drawings) = each(("Flo 11", 6, 1), ("Flo 17, Gus 11", 7, 0))
  play(() => {
    teacher = school_during_check("Ann 12, Bo 13, Cy 14, Di 15, Ed 16")
    if size == 7 {
      teacher.send(Server.loans.lend(named(teacher, "Gus").id, 17))
    }

    record(teacher, last_answers)
    tab = teacher.open_tab("/check")
    expect tab.texts(css(".circle h3")) == ["A circle of {size}"]
    expect handovers(tab).size == size and tab.count(css(".ring")) == drawings
  })
}

test "a teacher records that a circle has swapped back" with test_tabs {
  play(() => {
    teacher = school_during_check("Ann 12, Bo 11")
    tab = teacher.open_tab("/check")
    tab.click("They've swapped back: Ann")
    expect tab.is_visible("Ann has #11. Bo has #12.")
    tab.click("Yes, they do")
    expect handovers(tab).is_empty() and loan_list(teacher) == first_loans
    expect named(teacher, "Ann").status is :has_own
  })
}

test "the question is withdrawn if its circle breaks before the teacher answers" with test_tabs {
  play(() => {
    teacher = school_during_check("Ann 12, Bo 11")
    tab = teacher.open_tab("/check")
    tab.click(accept_anns)
    record(teacher, each("Bo none", "Cy 11"))
    expect becomes_true(10s, () => not tab.is_visible("Reassign"))
    expect tab.has_text(css("body"), "This page changed before you could answer")
  })
}

test "a circle that grows before the teacher answers isn't accepted unseen" with test_tabs {
  play(() => {
    teacher = school_during_check("Ann 12, Bo 11")
    tab = teacher.open_tab("/check")
    tab.click(accept_anns)
    tab.hide()
    record(teacher, "Bo 13, Cy 11")
    tab.show()
    tab.click("Reassign")
    expect tab.has_text(css("body"), "A report or a loan has changed since you saw this mix-up")
    expect loan_list(teacher) == first_loans and handovers(tab).size == 3
  })
}

test "a class's mix-ups include those that reach into another class" with test_tabs {
  play(() => {
    tab = school_during_check("Ann 12, Bo 11, Cy 14, Di 13").open_tab("/check")
    expect handovers(tab).size == 4
    tab.type("Class", "Period 2")
    expect handovers(tab) == ["Cy #14 Di", "Di #13 Cy"]
  })
}
