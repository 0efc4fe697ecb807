// A return mustn't pass over a ticked student who has a calculator on loan.
import test_tabs { BrowserTab, css }
import server/scenarios { TestClient, wait }
import ../share/limits { Number }
import ./loans
import ./main { play }
import ./school { all_records, end_loan, first_loans, loan_list, named, school_during_check }

with scenarios, test_tabs

fn tick(tab: BrowserTab, names: [Text]) {
  for name in names { tab.click("Select {name}") }
}

fn says_a_loan_has_changed(tab: BrowserTab) -> Bool {
  tab.has_text(css("body"), "A loan has changed") and tab.count(css("dialog")) == 0
}

test "a loan since the tick stops a return, and ticking afresh takes it in" {
  play(() => {
    teacher = school_during_check("")
    tab = teacher.open_tab("/loans")
    tick(tab, ["Di", "Gus"])
    teacher.send(Server.loans.lend(named(teacher, "Gus").id, 21))
    wait(3s)
    expect tab.is_visible("#21")
    before = all_records(teacher)
    tab.click("Mark as returned")
    expect says_a_loan_has_changed(tab) and all_records(teacher) == before

    tick(tab, ["Di", "Gus"])
    tab.click("Mark as returned")
    expect tab.is_visible("Mark 2 calculators as returned?")
    tab.click("Yes, returned")
    expect loan_list(teacher) == "Ann 11, Bo 12, Cy 13, Ed 15, Flo 16"
  })
}

test "a ticked student who is lent one from his row isn't said to have none" {
  play(() => {
    teacher = school_during_check("")
    tab = teacher.open_tab("/classes/{named(teacher, "Gus").class_id}")
    tick(tab, ["Gus"])
    tab.type("Lend to Gus", "21")
    tab.click("Save the loan to Gus")
    tab.click("Mark as returned")
    expect says_a_loan_has_changed(tab) and not tab.has_text(css("body"), "None of those")
    expect loan_list(teacher) == "{first_loans}, Gus 21"
  })
}

test "a ticked student who still has no loan is passed over" {
  play(() => {
    teacher = school_during_check("")
    tab = teacher.open_tab("/classes/{named(teacher, "Gus").class_id}")
    tick(tab, ["Gus"])
    tab.click("Mark as returned")
    expect tab.is_visible("None of those students has a calculator on loan.")

    tick(tab, ["Di"])
    tab.click("Mark as returned")
    expect tab.is_visible("Mark 1 calculator as returned?")
    tab.click("Yes, returned")
    expect loan_list(teacher) == "Ann 11, Bo 12, Cy 13, Ed 15, Flo 16"
  })
}

test "a new loan isn't skipped by leaving out the calculator that it replaced" {
  play(() => {
    teacher = school_during_check("Bo 14")
    tab = teacher.open_tab("/loans")
    tick(tab, ["Di", "Ed"])
    end_loan(teacher, "Di", :mistake)
    teacher.send(Server.loans.lend(named(teacher, "Di").id, 21))
    wait(3s)
    tab.click("Mark as returned")
    expect says_a_loan_has_changed(tab)
  })
}

test "a new loan stops a return though its row doesn't show it yet" {
  play(() => {
    teacher = school_during_check("")
    tab = teacher.open_tab("/loans")
    tick(tab, ["Di", "Gus"])
    tab.set_network(:late_request(20s), only: "/_calls/loans/list")
    teacher.send(Server.loans.lend(named(teacher, "Gus").id, 21))
    wait(3s)
    expect not tab.is_visible("#21")
    tab.click("Mark as returned")
    expect says_a_loan_has_changed(tab)
    tab.set_network(:ok)
    wait(1m)
    expect loan_list(teacher) == "{first_loans}, Gus 21"
  })
}

test "a loan that's made while the question is open isn't part of the return" {
  play(() => {
    teacher = school_during_check("")
    tab = teacher.open_tab("/loans")
    tick(tab, ["Di", "Gus"])
    tab.click("Mark as returned")
    teacher.send(Server.loans.lend(named(teacher, "Gus").id, 21))
    wait(3s)
    tab.click("Yes, returned")
    expect loan_list(teacher) == "Ann 11, Bo 12, Cy 13, Ed 15, Flo 16, Gus 21"
  })
}

test "the ticks stay if the server can't be reached" {
  play(() => {
    tab = school_during_check("").open_tab("/loans")
    tick(tab, ["Di"])
    tab.set_network(:offline)
    tab.click("Mark as returned")
    wait(1m)
    expect tab.is_checked("Select Di")
  })
}

// ## Every way for two loans to change between the ticks and the press

type Change = nothing | ended | lent | lent_and_ended

// Changes a student's loan, and returns the number that she's left with.
fn change_loan(teacher: TestClient, name: Str, change: Change, new_number: Number) -> Number? {
  student = named(teacher, name)
  if change is :nothing { return student.issued }
  if student.issued is not none { end_loan(teacher, name, :mistake) }
  if change is not :ended { teacher.send(Server.loans.lend(student.id, new_number)) }
  if change is :lent_and_ended { end_loan(teacher, name, :mistake) }
  if change is :lent { new_number } else { none }
}

// Whether Di's #14 is in doubt, and if so, what the teacher says.
type Doubt = no_doubt | in_her_hand | left_out

test "a return ends every ticked student's loan or none, apart from one that's left out" {
  set_time_limit(5m)
  (dis_change, gus_change, doubt) = (each(Change.all), each(Change.all), each(Doubt.all))
  play(() => {
    teacher = school_during_check(if doubt is :no_doubt { "" } else { "Ann 14" })
    tab = teacher.open_tab("/loans")
    tick(tab, ["Di", "Ed", "Gus"])
    dis_loan = change_loan(teacher, "Di", dis_change, 20)
    gus_loan = change_loan(teacher, "Gus", gus_change, 21)
    wait(3s)
    before = all_records(teacher)
    tab.click("Mark as returned")
    if tab.count(css("dialog")) == 1 {
      tab.click(match doubt {
        :no_doubt => "Yes, returned"
        :in_her_hand => "I have #14 in my hand too"
        :left_out => "Return only the other one"
      })
    }

    is_dis_as_ticked = dis_loan == 14 or (dis_loan is none and doubt is :left_out)
    if is_dis_as_ticked and gus_loan is none {
      kept = if doubt is :left_out and dis_loan == 14 { "Di 14, " } else { "" }
      expect loan_list(teacher) == "Ann 11, Bo 12, Cy 13, {kept}Flo 16"
    } else {
      expect says_a_loan_has_changed(tab) and all_records(teacher) == before
    }
  })
}
