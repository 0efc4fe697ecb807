// Accepts all of the circles on a teacher's screen.
import calls { Seen }
import test_tabs { BrowserTab, css }
import server/scenarios { TestClient, becomes_true, kill, start, wait }
import ./loans
import ./main { play }
import ./school {
  add_class, all_circles, eight_loans, loan_list, missing_list, named, record, school_of_eight,
}
import ./settling
import ./students
import ./board

with scenarios, test_tabs

const two_circles = "Ann 12, Bo 11, Ed 16, Flo 17, Gus 15"
const both_accepted = "Ann 12, Bo 11, Cy 13, Di 14, Ed 16, Flo 17, Gus 15, Hal 18"
const both_announced = "2 circles were accepted, and 5 calculators were reassigned."
const period_1_accepted = "Ann 12, Bo 11, Cy 14, Di 13, Ed 15, Flo 16, Gus 17, Hal 18"

fn board_of(teacher: TestClient, class: Str = "All classes") -> BrowserTab {
  tab = teacher.open_tab("/check")
  tab.type("Class", class)
  tab
}

fn question(tab: BrowserTab) -> Text { tab.texts(css("dialog :is(h2, p)")).join(" ") }

fn ask(tab: BrowserTab) -> Text {
  tab.click("Accept all")
  question(tab)
}

fn history_of(teacher: TestClient, name: Str) -> List<Text> {
  teacher.open_tab("/students/{named(teacher, name).id}").texts(css(".history span"))
}

// Returns the names in each circle that's left.
fn circles_left(teacher: TestClient) -> List<Text> {
  circles = teacher.send(Server.board.show()).mixups.circles
  circles.map(circle => circle.students.map(it => it.name).join(" "))
}

test "one question counts the circles and their students, and Cancel changes nothing" {
  play(() => {
    teacher = school_of_eight(two_circles)
    tab = board_of(teacher)
    expect ask(tab) == "Accept 2 circles? 5 students will keep the calculators that they reported."
    tab.click("Cancel")
    expect loan_list(teacher) == eight_loans and history_of(teacher, "Ann") == ["Borrowed #11"]

    _ = ask(tab)
    tab.set_network(each(:ok, :lost_reply(1)))
    tab.click("Reassign")
    expect becomes_true(45s, () => tab.is_visible(both_announced))
    expect loan_list(teacher) == both_accepted
    expect history_of(teacher, "Ann") == ["Kept #12 in place of #11", "Borrowed #11"]
    expect tab.count(css(".circle")) == 0 and not tab.is_visible("Accept all")
  })
}

test "under one class, only its circles are accepted" {
  play(() => {
    teacher = school_of_eight("Ann 12, Bo 11, Cy 14, Di 13, Ed 16, Flo 15")
    tab = board_of(teacher, "Period 1")
    expect ask(tab) == "Accept 2 circles? 4 students will keep the calculators that they reported."
    tab.click("Reassign")
    expect loan_list(teacher) == period_1_accepted and circles_left(teacher) == ["Ed Flo"]
    tab.type("Class", "All classes")
    expect tab.count(css(".circle")) == 1
  })
}

test "a class's circles take in a student of another class, and the question says so" {
  play(() => {
    teacher = school_of_eight("Ann 12, Bo 11, Di 15, Ed 14, Flo 17, Gus 16")
    tab = board_of(teacher, "Period 1")
    expect ask(tab)
      == "Accept 2 circles? 4 students, of whom 1 is in another class, will keep the calculators that they reported."
    tab.click("Reassign")
    expect loan_list(teacher) == "Ann 12, Bo 11, Cy 13, Di 15, Ed 14, Flo 16, Gus 17, Hal 18"
    expect circles_left(teacher) == ["Flo Gus"]
  })
}

test "those in other classes are counted from the class that's shown, and not under All classes" {
  (class, who) = each(
    ("Period 1", "5 students, of whom 3 are in other classes,"),
    ("Period 2", "5 students, of whom 2 are in other classes,"),
    ("All classes", "5 students"),
  )
  play(() => {
    tab = board_of(school_of_eight("Ann 15, Ed 16, Flo 11, Bo 17, Gus 12"), class)
    expect ask(tab) == "Accept 2 circles? {who} will keep the calculators that they reported."
  })
}

test "it works once the check has closed, and leaves chains and conflicts on the board" {
  play(() => {
    teacher = school_of_eight("Ann 12, Bo 11, Cy 14, Di 13, Ed 16, Flo none, Gus 18, Hal 18")
    tab = board_of(teacher)
    tab.click("Close check")
    _ = ask(tab)
    tab.click("Reassign")
    expect tab.is_visible("2 circles were accepted, and 4 calculators were reassigned.")
    expect loan_list(teacher) == period_1_accepted and missing_list(teacher) == ""
    tab.click(css("[role=tab]", showing: "Chains"))
    expect tab.is_visible("Accept this chain: Ed")
    tab.click(css("[role=tab]", showing: "Conflicts"))
    expect tab.has_text(css(".conflict"), "#18")
  })
}

test "a report that comes in while the question is open neither stops it nor adds to it" {
  answers = each("Hal 18", "Cy 14, Di 13")
  play(() => {
    teacher = school_of_eight(two_circles)
    tab = board_of(teacher)
    asked = ask(tab)
    record(teacher, answers)
    wait(each(0s, 5s))
    expect question(tab) == asked
    tab.click("Reassign")
    expect tab.is_visible(both_announced) and loan_list(teacher) == both_accepted
  })
}

test "if a circle changes while the question is open, the others are accepted, and she's told" {
  answers = each("Bo 12", "Hal 11", "Bo 12, Bo 11", "Bo 13, Cy 11")
  play(() => {
    teacher = school_of_eight(two_circles)
    tab = board_of(teacher)
    _ = ask(tab)
    record(teacher, answers)
    wait(each(0s, 5s))
    tab.set_network(each(:ok, :late_request(5s)))
    tab.click("Reassign")
    wait(1m)
    expect tab.is_visible(
      "1 circle was accepted, and 3 calculators were reassigned. 1 circle was left out, having changed since you asked."
    )
    expect loan_list(teacher) == "Ann 11, Bo 12, Cy 13, Di 14, Ed 16, Flo 17, Gus 15, Hal 18"
  })
}

test "if a colleague has accepted the circles meanwhile, nothing is done twice" {
  play(() => {
    teacher = school_of_eight(two_circles)
    tab = board_of(teacher)
    _ = ask(tab)
    for links in all_circles(teacher) { teacher.send(Server.settling.accept(Seen.of(links))) }
    wait(5s)
    tab.click("Reassign")
    expect tab.is_visible(
      "0 circles were accepted, and 0 calculators were reassigned. 2 circles were left out, having changed since you asked."
    )
    expect loan_list(teacher) == both_accepted and history_of(teacher, "Ann").size == 2
  })
}

test "the button needs two circles on the board, and each circle keeps its own" {
  play(() => {
    teacher = school_of_eight("Ann 12, Bo 11, Ed 16, Flo 15")
    expect not board_of(teacher, "Period 1").is_visible("Accept all")
    tab = board_of(teacher)
    expect tab.is_visible("Accept all") and tab.is_visible("They've swapped back: Ed")
    tab.click("Accept as the new assignment: Ann")
    tab.click("Reassign")
    expect circles_left(teacher) == ["Ed Flo"] and not tab.is_visible("Accept all")
  })
}

test "a hundred swaps are accepted at once, and that outlasts a restart" {
  set_time_limit(2m)
  play(() => {
    teacher = school_of_eight("")
    lines = List.filled_by(200, i => "Z{Char(u8(97 + i / 26))}{Char(u8(97 + i % 26))}, {100 + i}")
    _ = add_class(teacher, "Period 3", "Ms. Rivera", "", lines.join("\n"))
    record(teacher, List.filled_by(200, i => "{lines[i][..3]} {100 + (i ^ 1)}").join(", "))
    tab = board_of(teacher)
    _ = ask(tab)
    tab.click("Reassign")
    expect tab.is_visible("100 circles were accepted, and 200 calculators were reassigned.")

    kill()
    start([])
    swappers = teacher.send(Server.loans.list()).filter(it => it.class == "Period 3")
    expect swappers.map(it => it.issued else 0) == List.filled_by(200, i => 100 + (i ^ 1))
    expect swappers.all(it => teacher.send(Server.students.one(it.id)).history.size == 2)
  })
}
