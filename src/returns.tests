// A calculator mustn't be recorded as returned while it's in someone's bag.
import test_tabs { BrowserTab, css, in_row }
import server/scenarios { TestClient }
import ./check_days
import ./loans
import ./main { play }
import ./school {
  accept_first_circle, all_records, end_loan, first_loans, loan_list, move, named, record,
  school_during_check,
}
import ./students

with scenarios

fn ask_about_period_1(teacher: TestClient) -> BrowserTab {
  tab = teacher.open_tab("/classes/{named(teacher, "Ann").class_id}")
  tab.click(css("thead input[type=checkbox]"))
  tab.click("Mark as returned")
  tab
}

fn ask_on_page_of(teacher: TestClient, name: Str) -> BrowserTab {
  tab = teacher.open_tab("/students/{named(teacher, name).id}")
  tab.click("Returned")
  tab
}

// Returns the reported numbers in a line, such as "Ann 14, Di 11".
fn reported(teacher: TestClient) -> Text {
  teacher.send(Server.loans.list()).filter_map(it => some("{it.name} {try it.found}")).join(", ")
}

test "a return is announced in a table, but not on the student's own page" with test_tabs {
  play(() => {
    teacher = school_during_check("")
    tab = ask_on_page_of(teacher, "Ann")
    expect tab.is_visible("Do you have #11 back?")
    tab.click("End the loan")
    expect tab.texts(css(".history span")) == ["Returned #11", "Borrowed #11"]
    expect not tab.has_text(css("body"), "calculator returned")

    tab.click("Loan list")
    tab.click("Select Bo")
    tab.click("Mark as returned")
    tab.click("Yes, returned")
    expect tab.is_visible("1 calculator returned.")
  })
}

test "a calculator that's lent in place of the one in the question isn't returned" with test_tabs {
  play(() => {
    teacher = school_during_check("")
    tab = ask_on_page_of(teacher, "Ann")
    end_loan(teacher, "Ann", :mistake)
    teacher.send(Server.loans.lend(named(teacher, "Ann").id, 21))
    scenarios.wait(each(0s, 5s))
    tab.click("End the loan")
    expect tab.has_text(css("body"), "A loan has changed") and named(teacher, "Ann").issued == 21
  })
}

test "a return is announced though the teacher has left the table meanwhile" with test_tabs {
  is_doubt = each(false, true)
  play(() => {
    teacher = school_during_check(if is_doubt { "Di 11" } else { "" })
    tab = ask_about_period_1(teacher)
    tab.set_network(:late_request(5s), only: "/_calls/loans/end")
    tab.click(if is_doubt { "I have #11 in my hand too" } else { "Yes, returned" })
    tab.click("Look up")
    expect tab.address() == "/whose" and not tab.is_visible("3 calculators returned.")
    expect scenarios.becomes_true(10s, () => tab.is_visible("3 calculators returned."))
    scenarios.wait(10s)
    expect loan_list(teacher) == "Di 14, Ed 15, Flo 16"
  })
}

test "the question names a calculator that another student has reported" with test_tabs {
  play(() => {
    tab = ask_about_period_1(school_during_check("Ann 14, Di 11, Bo 12"))
    expect tab.texts(css("dialog .tag")) == ["#11"]
    expect tab.texts(css("dialog li li"))
      == ["Di (Period 2) has reported it.", "Ann (Period 1) has reported #14."]
    expect tab.is_focused("Cancel")
    expect tab.texts(css("dialog .primary")) == ["Return only the other 2"]
  })
}

test "a calculator that's left out stays on loan, and its circle can be accepted" with test_tabs {
  play(() => {
    teacher = school_during_check("Ann 14, Di 11, Bo 12")
    tab = ask_about_period_1(teacher)
    tab.click("Return only the other 2")
    expect tab.is_visible("2 calculators returned.")
    expect loan_list(teacher) == "Ann 11, Di 14, Ed 15, Flo 16"
    expect reported(teacher) == "Ann 14, Di 11"
    for name in ["Bo", "Cy"] {
      history = teacher.send(Server.students.one(named(teacher, name).id)).history
      expect history.map(line => line.change) == [:ended(:returned), :lent]
    }

    accept_first_circle(teacher)
    expect loan_list(teacher) == "Ann 14, Di 11, Ed 15, Flo 16"
  })
}

test "a doubtful calculator that's in her hand is returned like the rest" with test_tabs {
  play(() => {
    teacher = school_during_check("Ann 14, Di 11, Bo 12")
    ask_about_period_1(teacher).click("I have #11 in my hand too")
    expect loan_list(teacher) == "Di 14, Ed 15, Flo 16" and reported(teacher) == "Ann 14"
  })
}

test "a report that arrives during the plain question stops it only by a doubt" with test_tabs {
  is_doubt = each(true, false)
  play(() => {
    teacher = school_during_check("")
    tab = teacher.open_tab("/loans")
    for name in ["Ann", "Bo"] { tab.click(in_row(name, css("input[type=checkbox]"))) }
    tab.click("Mark as returned")
    expect tab.is_visible("Mark 2 calculators as returned?")
    record(teacher, if is_doubt { "Di 11" } else { "Bo 12, Di 14" })
    before = all_records(teacher)
    tab.click("Yes, returned")
    if is_doubt {
      expect tab.has_text(css("body"), "A new report puts #11 in doubt, so nothing was returned.")
      expect all_records(teacher) == before
    } else {
      expect loan_list(teacher) == "Cy 13, Di 14, Ed 15, Flo 16"
    }
  })
}

test "a second doubt stops a return until she has been told of both" with test_tabs {
  play(() => {
    teacher = school_during_check("Di 11")
    tab = ask_on_page_of(teacher, "Ann")
    expect tab.texts(css("dialog li li")) == ["Di (Period 2) has reported it."]
    record(teacher, "Cy 11")
    scenarios.wait(3s)
    tab.click("I have #11 in my hand")
    expect tab.has_text(css("body"), "nothing was returned") and loan_list(teacher) == first_loans

    tab.click("Returned")
    expect tab.texts(css("dialog li li"))
      == ["Cy (Period 1) has reported it.", "Di (Period 2) has reported it."]
    tab.click("I have #11 in my hand")
    expect named(teacher, "Ann").issued is none and reported(teacher) == ""
  })
}

test "having none is a doubt, even after the check, and she can cancel" with test_tabs {
  play(() => {
    teacher = school_during_check("Cy none")
    teacher.send(Server.check_days.set_open(1, false))
    before = all_records(teacher)
    tab = ask_on_page_of(teacher, "Cy")
    expect tab.texts(css("dialog li li")) == ["Cy (Period 1) has reported having none."]
    expect tab.texts(css("dialog button")) == ["Cancel", "I have #13 in my hand"]
    if each(true, false) { tab.click("Cancel") } else { tab.press("escape") }
    expect tab.count(css("dialog")) == 0 and all_records(teacher) == before
  })
}

test "a report that she was shown stops nothing, though it has changed back or moved class"
    with test_tabs {
  play(() => {
    teacher = school_during_check("Di 11")
    tab = ask_on_page_of(teacher, "Ann")
    record(teacher, "Di 14, Di 11")
    move(teacher, "Di", named(teacher, "Ann").class_id)
    tab.click("I have #11 in my hand")
    expect named(teacher, "Ann").issued is none
  })
}

test "saying that she has a doubtful calculator doesn't end a loan that has changed"
    with test_tabs {
  play(() => {
    teacher = school_during_check("Ann 14, Di 11")
    is_table = each(true, false)
    tab = if is_table { ask_about_period_1(teacher) } else { ask_on_page_of(teacher, "Ann") }
    accept_first_circle(teacher)
    scenarios.wait(3s)
    before = all_records(teacher)
    tab.click(css("dialog button", showing: "I have #11"))
    expect tab.has_text(css("body"), "A loan has changed") and all_records(teacher) == before
  })
}

test "a calculator that changes hands between two ticks is asked about, and refused"
    with test_tabs {
  play(() => {
    teacher = school_during_check("")
    tab = teacher.open_tab("/loans")
    tab.click("Select Ann")
    end_loan(teacher, "Ann", :returned)
    teacher.send(Server.loans.lend(named(teacher, "Gus").id, 11))
    record(teacher, "Cy 11")
    scenarios.wait(3s)
    tab.click("Select Gus")
    tab.click("Mark as returned")
    expect tab.texts(css("dialog .tag")) == ["#11", "#11"]
    before = all_records(teacher)
    tab.click(css("dialog button", showing: "in my hand"))
    expect tab.has_text(css("body"), "A loan has changed") and all_records(teacher) == before
  })
}

test "a circle that's accepted between two ticks stops a return before its question"
    with test_tabs {
  play(() => {
    teacher = school_during_check("Ann 14, Di 11")
    tab = teacher.open_tab("/loans")
    tab.click("Select Ann")
    accept_first_circle(teacher)
    record(teacher, "Cy 11")
    scenarios.wait(3s)
    tab.click("Select Di")
    before = all_records(teacher)
    tab.click("Mark as returned")
    expect tab.count(css("dialog")) == 0
    expect tab.has_text(css("body"), "A loan has changed") and all_records(teacher) == before
  })
}

test "a question that's slow to come isn't asked on another student's page" with test_tabs {
  play(() => {
    teacher = school_during_check(each("", "Di 11"))
    tab = teacher.open_tab("/students/{named(teacher, "Ann").id}")
    tab.set_network(:late_request(5s), only: "/_calls/loans/with_doubts")
    tab.click("Returned")
    tab.click("Loan list")
    tab.click("Bo")
    scenarios.wait(10s)
    expect tab.is_visible("#12") and tab.count(css("dialog")) == 0
  })
}

// ## Any reports, before the question and while it's open

table Who | title: Str | class: Str | loan: Int? {
  ann     | "Ann"      | "Period 1" | 11
  bo      | "Bo"       | "Period 1" | 12
  di      | "Di"       | "Period 2" | 14
  gus     | "Gus"      | "Period 2" | none
}

table Answer | found: Int? {
  nothing    | none
  anns       | 11
  bos        | 12
  dis        | 14
}

type Answers = List<(Who, Answer)> where it.size <= 4
type Reports = Map<Who, Int?>

// Where the teacher starts: on Ann's page, or in the table with Ann, Bo and maybe Di ticked.
type Start = anns_page | two_ticked | three_ticked

fn give(teacher: TestClient, answers: Answers, edit reports: Reports) {
  for (who, answer) in answers {
    record(teacher, "{who.title} {answer.found.map(it => "{it}") else "none"}")
    reports[who] = answer.found
  }
}

// What the teacher has to be told about this student's calculator.
fn doubts_about(borrower: Who, reports: Reports) -> List<Text> {
  Who.all.sorted_by(who => who == borrower).filter_map(who => {
    found = try reports.get(who)
    if (who == borrower) == (found == borrower.loan) { return none }
    what = if who != borrower { "it" } else { found.map(number => "#{number}") else "having none" }
    some("{who.title} ({who.class}) has reported {what}.")
  })
}

test "a teacher is told every doubt, and a return is refused just if there's a new one" (
  earlier: Answers,
  meanwhile: Answers,
  start: Start,
  is_open: Bool,
  has_them_all: Bool,
) with test_tabs {
  set_time_limit(5m)
  play(() => {
    teacher = school_during_check("")
    teacher.send(Server.check_days.set_open(1, is_open))
    var reports = Reports()
    give(teacher, earlier, edit reports)
    asked = Who.all[..Int(start) + 1].list()
    is_table = start is not :anns_page
    tab = teacher.open_tab(if is_table { "/loans" } else { "/students/{named(teacher, "Ann").id}" })
    for who in asked {
      if is_table { tab.click(in_row(who.title, css("input[type=checkbox]"))) }
    }

    tab.click(if is_table { "Mark as returned" } else { "Returned" })
    told = copy reports
    undoubted = asked.filter(who => doubts_about(who, told).is_empty())
    doubted = asked.filter(who => not undoubted.has(who))
    expect tab.texts(css("dialog .tag")) == doubted.filter_map(who => some("#{try who.loan}"))
    expect tab.texts(css("dialog li li")) == doubted.flat_map(who => doubts_about(who, told))

    give(teacher, meanwhile, edit reports)
    scenarios.wait(3s)
    chosen = if has_them_all or doubted.is_empty() { asked } else { undoubted }
    tab.click(
      if doubted.is_empty() {
        if is_table { "Yes, returned" } else { "End the loan" }
      } else if has_them_all {
        css("dialog button", showing: "in my hand")
      } else if undoubted.is_empty() {
        "Cancel"
      } else {
        css("dialog button", showing: "Return only")
      }
    )

    is_taken = chosen.all(who => {
      doubts_about(who, reports).all(doubt => doubts_about(who, told).has(doubt))
    })

    expect tab.has_text(css("body"), "nothing was returned") == not is_taken
    returned = chosen.filter(_ => is_taken)
    reports.retain((_, found) => returned.all(who => who.loan != found))
    for who in Who.all {
      file = teacher.send(Server.students.one(named(teacher, who.title).id))
      loan = if returned.has(who) { none } else { who.loan }
      expect file.student.issued == loan and file.student.found == (reports.get(who) else none)
      expect (file.student.status is :waiting) == (loan is not none and not reports.has(who))
      expect file.history.size == Int(who.loan is not none) + Int(returned.has(who))
    }
  })
}
