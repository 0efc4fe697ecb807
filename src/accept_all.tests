// Accepting all of the board's circles at once.
import calls { Seen }
import test_tabs { BrowserTab, css }
import server/scenarios { TestClient, becomes_true, kill, start, wait }
import ./account { joined, signed_in }
import ./board
import ./check_days
import ./loans
import ./main { play }
import ./missing
import ./mixups { Link }
import ./people { invited }
import ./reports
import ./rows { LoanChange }
import ./school {
  add_class, all_circles, all_records, end_loan, loan_list, missing_list, named, record,
}
import ./settling { Tally }
import ./students

with scenarios

// Several circles take more loans than school.tests has, so these tests have a school of their own,
// during a check. Ann, Bo, Cy and Di are in Period 1, and Ed, Flo, Gus and Hal in Period 2.
fn school_of_eight(answers: Str) -> TestClient {
  teacher = signed_in("admin")
  first = "Ann, ann@example.com, 11\nBo, 12\nCy, 13\nDi, 14"
  _ = add_class(teacher, "Period 1", "Ms. Rivera", "114", first)
  _ = add_class(teacher, "Period 2", "Mr. Okafor", "", "Ed, 15\nFlo, 16\nGus, 17\nHal, 18")
  teacher.send(Server.check_days.start(none, "March check"))
  record(teacher, answers)
  teacher
}

const eight_loans = "Ann 11, Bo 12, Cy 13, Di 14, Ed 15, Flo 16, Gus 17, Hal 18"
const swap_and_ring = "Ann 12, Bo 11, Ed 16, Flo 17, Gus 15"
const swap_accepted = "Ann 12, Bo 11, Cy 13, Di 14, Ed 15, Flo 16, Gus 17, Hal 18"
const both_accepted = "Ann 12, Bo 11, Cy 13, Di 14, Ed 16, Flo 17, Gus 15, Hal 18"

// ## On the server

// Returns each student's lines of history since her first, with the teacher who's named on each.
fn new_lines(teacher: TestClient) -> List<List<(Int, LoanChange, Text)>> {
  all_records(teacher).map(file => {
    file.history.reversed()[1..].map(line => (Int(line.number), line.change, line.teacher))
  })
}

test "circles get the same loans and history whether they're accepted together or one by one" {
  play(() => {
    teacher = school_of_eight(swap_and_ring)
    (colleague, seen) = (invited("kim", :teacher).0, all_circles(teacher))
    if each(true, false) {
      expect colleague.send(Server.settling.accept_all(seen))
        == Tally { circles: 2, calculators: 5 }
    } else {
      for links in seen { colleague.send(Server.settling.accept(Seen.of(links))) }
    }

    kill()
    start([])
    expect loan_list(teacher) == both_accepted
    expect new_lines(teacher) == [
      [(12, :reassigned(11), "kim")],
      [(11, :reassigned(12), "kim")],
      [],
      [],
      [(16, :reassigned(15), "kim")],
      [(17, :reassigned(16), "kim")],
      [(15, :reassigned(17), "kim")],
      [],
    ]
  })
}

test "a circle that has changed since it was seen is left out, even if it has changed back" {
  answers = each("Flo 16", "Flo none", "Flo 16, Flo 17", "Hal 17", "Ed 17, Flo 15, Gus 16")
  play(() => {
    teacher = school_of_eight(swap_and_ring)
    seen = all_circles(teacher)
    record(teacher, answers)
    expect teacher.send(Server.settling.accept_all(seen)) == Tally { circles: 1, calculators: 2 }
    expect loan_list(teacher) == swap_accepted
  })
}

test "other reports hold up no circle, and one that forms later isn't accepted unseen" {
  answers = each("Hal 18", "Flo 17", "Hal 17, Hal 18", "Cy 14, Di 13")
  play(() => {
    teacher = school_of_eight(swap_and_ring)
    seen = all_circles(teacher)
    record(teacher, answers)
    expect teacher.send(Server.settling.accept_all(seen)) == Tally { circles: 2, calculators: 5 }
    expect loan_list(teacher) == both_accepted
  })
}

test "no circle from the last check is accepted, though the same answers have come in again" {
  play(() => {
    teacher = school_of_eight(swap_and_ring)
    seen = all_circles(teacher)
    teacher.send(Server.check_days.start(1, "April check"))
    for link in seen.flat_map(links => links) {
      teacher.send(Server.reports.record(2, link.student_id, link.found))
    }

    expect teacher.send(Server.settling.accept_all(seen)) == Tally { circles: 0, calculators: 0 }
    expect loan_list(teacher) == eight_loans and all_circles(teacher).size == 2
  })
}

test "reports, chains, conflicts and the missing list are left as they were" {
  play(() => {
    teacher = school_of_eight("Ann 12, Bo 11, Ed 16, Flo none, Gus 18, Hal 18")
    end_loan(teacher, "Cy", :lost)
    record(teacher, "Di 13")
    before = teacher.send(Server.board.show())
    entries = teacher.send(Server.missing.list())
    _ = teacher.send(Server.settling.accept_all(all_circles(teacher)))

    after = teacher.send(Server.board.show())
    expect after.students.map(it => it.found) == before.students.map(it => it.found)
    expect after.mixups == mixups.Mixups { ..before.mixups, circles: [] }
    expect entries.size == 1 and teacher.send(Server.missing.list()) == entries
  })
}

test "only whole circles are accepted, each just once, and only from a teacher" {
  play(() => {
    teacher = school_of_eight("{swap_and_ring}, Cy 14, Di none")
    [swap, ring] = all_circles(teacher) else panic("there are two circles")
    chain = copy teacher.send(Server.board.show()).mixups.chains[0].links
    expect joined("ann").send(Server.settling.accept_all([swap, ring])) fails e
      and e.kind is :forbidden

    sent: List<List<Link>> = [[], ring[..2].list(), swap + ring, chain, swap, swap]
    expect teacher.send(Server.settling.accept_all(sent)) == Tally { circles: 1, calculators: 2 }
    expect teacher.send(Server.settling.accept_all(sent)) == Tally { circles: 0, calculators: 0 }
    expect loan_list(teacher) == swap_accepted
    expect new_lines(teacher).map(lines => lines.size) == [1, 1, 0, 0, 0, 0, 0, 0]
  })
}

test "a crash or a failing disk saves all of the circles or none, and a retry gets the true tally" {
  set_time_limit(2m)
  play(() => {
    teacher = school_of_eight(swap_and_ring)
    same_call = teacher.with_header("idempotency-key", "k1")
    accepting = Server.settling.accept_all(all_circles(teacher))
    _ = simulate(() => same_call.post_call(accepting))
    expect loan_list(teacher) == eight_loans or loan_list(teacher) == both_accepted
    expect same_call.send(accepting) == Tally { circles: 2, calculators: 5 }
    expect loan_list(teacher) == both_accepted
  })
}

// ## On the page

const both_announced = "2 circles were accepted, and 5 calculators were reassigned."
const period_1_accepted = "Ann 12, Bo 11, Cy 14, Di 13, Ed 15, Flo 16, Gus 17, Hal 18"

fn board_of(teacher: TestClient, class: Str = "All classes") -> BrowserTab {
  tab = teacher.open_tab("/check")
  tab.type("Class", class)
  tab
}

fn question(tab: BrowserTab) -> Text { tab.texts(css("dialog :is(h2, p)")).join(" ") }

fn ask(tab: BrowserTab) -> Text {
  tab.click("Accept all")
  question(tab)
}

fn history_of(teacher: TestClient, name: Str) -> List<Text> {
  teacher.open_tab("/students/{named(teacher, name).id}").texts(css(".history span"))
}

// Returns the names in each circle that's left.
fn circles_left(teacher: TestClient) -> List<Text> {
  circles = teacher.send(Server.board.show()).mixups.circles
  circles.map(circle => circle.students.map(it => it.name).join(" "))
}

test "one question counts the circles and their students, and Cancel changes nothing"
    with test_tabs {
  play(() => {
    teacher = school_of_eight(swap_and_ring)
    tab = board_of(teacher)
    expect ask(tab) == "Accept 2 circles? 5 students will keep the calculators that they reported."
    tab.click("Cancel")
    expect loan_list(teacher) == eight_loans and history_of(teacher, "Ann") == ["Borrowed #11"]

    _ = ask(tab)
    tab.set_network(each(:ok, :lost_reply(1)))
    tab.click("Reassign")
    expect becomes_true(45s, () => tab.is_visible(both_announced))
    expect loan_list(teacher) == both_accepted
    expect history_of(teacher, "Ann") == ["Kept #12 in place of #11", "Borrowed #11"]
    expect tab.count(css(".circle")) == 0 and not tab.is_visible("Accept all")
  })
}

test "under one class, only its circles are accepted" with test_tabs {
  play(() => {
    teacher = school_of_eight("Ann 12, Bo 11, Cy 14, Di 13, Ed 16, Flo 15")
    tab = board_of(teacher, "Period 1")
    expect ask(tab) == "Accept 2 circles? 4 students will keep the calculators that they reported."
    tab.click("Reassign")
    expect loan_list(teacher) == period_1_accepted and circles_left(teacher) == ["Ed Flo"]
    tab.type("Class", "All classes")
    expect tab.count(css(".circle")) == 1
  })
}

test "a class's circles take in a student of another class, and the question says so"
    with test_tabs {
  play(() => {
    teacher = school_of_eight("Ann 12, Bo 11, Di 15, Ed 14, Flo 17, Gus 16")
    tab = board_of(teacher, "Period 1")
    expect ask(tab)
      == "Accept 2 circles? 4 students, of whom 1 is in another class, will keep the calculators that they reported."
    tab.click("Reassign")
    expect loan_list(teacher) == "Ann 12, Bo 11, Cy 13, Di 15, Ed 14, Flo 16, Gus 17, Hal 18"
    expect circles_left(teacher) == ["Flo Gus"]
  })
}

test "those in other classes are counted from the class that's shown, and not under All classes"
    with test_tabs {
  (class, who) = each(
    ("Period 1", "5 students, of whom 3 are in other classes,"),
    ("Period 2", "5 students, of whom 2 are in other classes,"),
    ("All classes", "5 students"),
  )
  play(() => {
    tab = board_of(school_of_eight("Ann 15, Ed 16, Flo 11, Bo 17, Gus 12"), class)
    expect ask(tab) == "Accept 2 circles? {who} will keep the calculators that they reported."
  })
}

test "it works once the check has closed, and leaves chains and conflicts on the board"
    with test_tabs {
  play(() => {
    teacher = school_of_eight("Ann 12, Bo 11, Cy 14, Di 13, Ed 16, Flo none, Gus 18, Hal 18")
    tab = board_of(teacher)
    tab.click("Close check")
    _ = ask(tab)
    tab.click("Reassign")
    expect tab.is_visible("2 circles were accepted, and 4 calculators were reassigned.")
    expect loan_list(teacher) == period_1_accepted and missing_list(teacher) == ""
    tab.click(css("[role=tab]", showing: "Chains"))
    expect tab.is_visible("Accept this chain: Ed")
    tab.click(css("[role=tab]", showing: "Conflicts"))
    expect tab.has_text(css(".conflict"), "#18")
  })
}

test "a report that comes in while the question is open neither stops it nor adds to it"
    with test_tabs {
  answers = each("Hal 18", "Cy 14, Di 13")
  play(() => {
    teacher = school_of_eight(swap_and_ring)
    tab = board_of(teacher)
    asked = ask(tab)
    record(teacher, answers)
    wait(each(0s, 5s))
    expect question(tab) == asked
    tab.click("Reassign")
    expect tab.is_visible(both_announced) and loan_list(teacher) == both_accepted
  })
}

test "if a circle changes while the question is open, the others are accepted, and she's told"
    with test_tabs {
  answers = each("Bo 12", "Hal 11", "Bo 12, Bo 11", "Bo 13, Cy 11")
  play(() => {
    teacher = school_of_eight(swap_and_ring)
    tab = board_of(teacher)
    _ = ask(tab)
    record(teacher, answers)
    wait(each(0s, 5s))
    tab.set_network(each(:ok, :late_request(5s)))
    tab.click("Reassign")
    wait(1m)
    expect tab.is_visible(
      "1 circle was accepted, and 3 calculators were reassigned. 1 circle was left out, having changed since you asked."
    )
    expect loan_list(teacher) == "Ann 11, Bo 12, Cy 13, Di 14, Ed 16, Flo 17, Gus 15, Hal 18"
  })
}

test "if a colleague has accepted the circles meanwhile, nothing is done twice" with test_tabs {
  play(() => {
    teacher = school_of_eight(swap_and_ring)
    tab = board_of(teacher)
    _ = ask(tab)
    for links in all_circles(teacher) { teacher.send(Server.settling.accept(Seen.of(links))) }
    wait(5s)
    tab.click("Reassign")
    expect tab.is_visible(
      "0 circles were accepted, and 0 calculators were reassigned. 2 circles were left out, having changed since you asked."
    )
    expect loan_list(teacher) == both_accepted and history_of(teacher, "Ann").size == 2
  })
}

test "the button needs two circles on the board, and each circle keeps its own" with test_tabs {
  play(() => {
    teacher = school_of_eight("Ann 12, Bo 11, Ed 16, Flo 15")
    expect not board_of(teacher, "Period 1").is_visible("Accept all")
    tab = board_of(teacher)
    expect tab.is_visible("Accept all") and tab.is_visible("They've swapped back: Ed")
    tab.click("Accept as the new assignment: Ann")
    tab.click("Reassign")
    expect circles_left(teacher) == ["Ed Flo"] and not tab.is_visible("Accept all")
  })
}

test "a hundred swaps are accepted at once, and that outlasts a restart" with test_tabs {
  set_time_limit(2m)
  play(() => {
    teacher = school_of_eight("")
    lines = List.filled_by(200, i => "Z{Char(u8(97 + i / 26))}{Char(u8(97 + i % 26))}, {100 + i}")
    _ = add_class(teacher, "Period 3", "Ms. Rivera", "", lines.join("\n"))
    record(teacher, List.filled_by(200, i => "{lines[i][..3]} {100 + (i ^ 1)}").join(", "))
    tab = board_of(teacher)
    _ = ask(tab)
    tab.click("Reassign")
    expect tab.is_visible("100 circles were accepted, and 200 calculators were reassigned.")

    kill()
    start([])
    swappers = teacher.send(Server.loans.list()).filter(it => it.class == "Period 3")
    expect swappers.map(it => it.issued else 0) == List.filled_by(200, i => 100 + (i ^ 1))
    expect swappers.all(it => teacher.send(Server.students.one(it.id)).history.size == 2)
  })
}
