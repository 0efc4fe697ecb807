// A calculator mustn't be recorded as returned while it's in someone's bag.
import test_tabs { css, in_row }
import server/scenarios { TestClient }
import ./check_days
import ./loans
import ./main { play }
import ./school { checked_school, named, record }
import ./students

with scenarios

test "the question names a calculator that another student has reported" with test_tabs {
  play(() => {
    teacher = checked_school("Ann 14, Di 11, Bo 12")
    tab = teacher.open_tab("/classes/{named(teacher, "Ann").class_id}")
    tab.click(css("thead input[type=checkbox]"))
    tab.click("Mark as returned")
    expect tab.has_text(css("dialog"), "Di (Period 2) has reported it.")
  })
}

// ## Any reports, before the question and while it's open

table Who | title: Str | class: Str | loan: Int? {
  ann     | "Ann"      | "Period 1" | 11
  bo      | "Bo"       | "Period 1" | 12
  di      | "Di"       | "Period 2" | 14
  gus     | "Gus"      | "Period 2" | none
}

table Answer | found: Int? {
  nothing    | none
  anns       | 11
  bos        | 12
  dis        | 14
}

type Answers = List<(Who, Answer)> where it.size <= 4
type Reports = Map<Who, Int?>

// Where the teacher starts: on Ann's page, or in the table with Ann, Bo and maybe Di ticked.
type Start = anns_page | two_ticked | three_ticked

fn give(teacher: TestClient, answers: Answers, edit reports: Reports) {
  for (who, answer) in answers {
    record(teacher, "{who.title} {answer.found.map(it => "{it}") else "none"}")
    reports[who] = answer.found
  }
}

// What the teacher has to be told about this student's calculator.
fn doubts_about(borrower: Who, reports: Reports) -> List<Text> {
  Who.all.filter_map(who => {
    found = try reports.get(who)
    if (who == borrower) == (found == borrower.loan) { return none }
    what = if who != borrower { "it" } else { found.map(number => "#{number}") else "having none" }
    some("{who.title} ({who.class}) has reported {what}.")
  })
}

test "a teacher is told every doubt, and a return is refused just if there's a new one" (
  earlier: Answers,
  meanwhile: Answers,
  start: Start,
  is_open: Bool,
  has_them_all: Bool,
) with test_tabs {
  set_time_limit(5m)
  play(() => {
    teacher = checked_school("")
    teacher.send(Server.check_days.set_open(1, is_open))
    var reports = Reports()
    give(teacher, earlier, edit reports)
    asked = Who.all[..Int(start) + 1].list()
    is_table = start is not :anns_page
    tab = teacher.open_tab(if is_table { "/loans" } else { "/students/{named(teacher, "Ann").id}" })
    for who in asked {
      if is_table { tab.click(in_row(who.title, css("input[type=checkbox]"))) }
    }

    tab.click(if is_table { "Mark as returned" } else { "Returned" })
    told = copy reports
    undoubted = asked.filter(who => doubts_about(who, told).is_empty())
    doubted = asked.filter(who => not undoubted.has(who))
    expect tab.texts(css("dialog .tag")) == doubted.filter_map(who => some("#{try who.loan}"))
    expect tab.texts(css("dialog li li")) == doubted.flat_map(who => doubts_about(who, told))

    give(teacher, meanwhile, edit reports)
    scenarios.wait(3s)
    chosen = if has_them_all or doubted.is_empty() { asked } else { undoubted }
    tab.click(
      if doubted.is_empty() {
        if is_table { "Yes, returned" } else { "End the loan" }
      } else if has_them_all {
        css("dialog button", showing: "in my hand")
      } else if undoubted.is_empty() {
        "Cancel"
      } else {
        css("dialog button", showing: "Return only")
      }
    )

    is_taken = chosen.all(who => {
      doubts_about(who, reports).all(doubt => doubts_about(who, told).has(doubt))
    })

    expect tab.has_text(css("body"), "nothing was returned") == not is_taken
    returned = chosen.filter(_ => is_taken)
    reports.retain((_, found) => returned.all(who => who.loan != found))
    for who in Who.all {
      file = teacher.send(Server.students.one(named(teacher, who.title).id))
      loan = if returned.has(who) { none } else { who.loan }
      expect file.student.issued == loan and file.student.found == (reports.get(who) else none)
      expect (file.student.status is :waiting) == (loan is not none and not reports.has(who))
      expect file.history.size == Int(who.loan is not none) + Int(returned.has(who))
    }
  })
}
