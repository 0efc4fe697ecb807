// What the board says of a chain, handing one back, and accepting one.
import calls { Seen }
import test_tabs { BrowserTab, css }
import server/scenarios { TestClient, wait }
import ./account { joined }
import ./board
import ./check_days
import ./loans
import ./main { play }
import ./missing
import ./mixups { Acceptance }
import ./rows { LoanChange }
import ./school {
  all_records, chain_of, end_loan, first_loans, handovers, loan_list, missing_list, named, record,
  school_during_check,
}
import ./settling
import ./students

with scenarios

const anns_chain = "Ann 12, Bo 13, Cy none"
const chains_tab = "/check?show=chains"

// ## Accepting one, on the server

// Accepts the chain, and returns the lines of history that this adds.
fn accept(teacher: TestClient, seen: Seen<Acceptance>) -> List<(Text, Int, LoanChange)> {
  before = all_records(teacher)
  teacher.send(Server.settling.accept_chain(seen))
  var lines = List<(Text, Int, LoanChange)>()
  for at, file in all_records(teacher) {
    expect file.student.found == before[at].student.found
    for entry in file.history[..file.history.size - before[at].history.size] {
      lines.push((file.student.name, entry.number, entry.change))
    }
  }

  lines
}

fn expect_refused(teacher: TestClient, seen: Seen<Acceptance>) {
  before = (all_records(teacher), missing_list(teacher))
  expect teacher.send(Server.settling.accept_chain(seen)) fails e
    and e.message.contains("nothing was saved")
  expect (all_records(teacher), missing_list(teacher)) == before
}

test "each student keeps what she has, and the first one's calculator goes missing" {
  play(() => {
    teacher = school_during_check(anns_chain)
    expect accept(teacher, chain_of(teacher, "Ann"))
      == [("Ann", 12, :reassigned(11)), ("Bo", 13, :reassigned(12)), ("Cy", 13, :passed_on)]
    expect loan_list(teacher) == "Ann 12, Bo 13, Di 14, Ed 15, Flo 16"
    expect missing_list(teacher) == "11 Ann (Period 1)"
    expect teacher.send(Server.board.show()).mixups.chains.is_empty()

    record(teacher, "Di 11")
    expect accept(teacher, chain_of(teacher, "Di")) == [("Di", 11, :reassigned(14))]
    expect missing_list(teacher) == "14 Di (Period 2)"
  })
}

test "nothing goes missing if the first student had no loan" {
  play(() => {
    teacher = school_during_check("Gus 11, Ann 99")
    expect accept(teacher, chain_of(teacher, "Gus"))
      == [("Ann", 99, :reassigned(11)), ("Gus", 11, :lent)]
    expect loan_list(teacher) == "Ann 99, Bo 12, Cy 13, Di 14, Ed 15, Flo 16, Gus 11"
    expect missing_list(teacher) == ""
  })
}

test "a lone student who has none has lost hers, even once the check has closed" {
  play(() => {
    teacher = school_during_check("Cy none")
    teacher.send(Server.check_days.set_open(1, each(true, false)))
    expect accept(teacher, chain_of(teacher, "Cy")) == [("Cy", 13, :ended(:lost))]
    expect missing_list(teacher) == "13 Cy (Period 1)"
  })
}

test "a chain isn't accepted once a report that bears on it has changed, even back again" {
  play(() => {
    teacher = school_during_check(anns_chain)
    seen = chain_of(teacher, "Ann")
    record(teacher, each("Di 11", "Bo 14, Bo 13", "Di 11, Gus 11", "Gus 13", "Cy 99, Cy none"))
    expect_refused(teacher, seen)
  })
}

test "a chain isn't accepted once one of its loans has changed, even back again" {
  play(() => {
    teacher = school_during_check("Gus 11, Ann 12, Bo 99")
    seen = chain_of(teacher, "Gus")
    student = named(teacher, each("Gus", "Ann", "Bo"))
    if student.issued is none { teacher.send(Server.loans.lend(student.id, 20)) }
    end_loan(teacher, student.name, :mistake)
    if student.issued is some(number) { teacher.send(Server.loans.lend(student.id, number)) }
    expect chain_of(teacher, "Gus").value.links == seen.value.links
    expect_refused(teacher, seen)
  })
}

test "a chain isn't accepted once its last number has been found or lent, or a new check starts" {
  play(() => {
    teacher = school_during_check("")
    end_loan(teacher, "Cy", :lost)
    (is_missing, is_new_check) = each((true, false), (false, false), (false, true))
    record(teacher, if is_missing { "Ann 13" } else { "Ann 99" })
    seen = chain_of(teacher, "Ann")
    if is_new_check {
      teacher.send(Server.check_days.start(1, "April check"))
    } else if is_missing {
      teacher.send(Server.missing.mark_found(Seen.of(teacher.send(Server.missing.list())[0])))
    } else {
      teacher.send(Server.loans.lend(named(teacher, "Gus").id, 99))
    }

    expect_refused(teacher, seen)
  })
}

test "nothing else stops a chain" {
  play(() => {
    teacher = school_during_check("")
    end_loan(teacher, "Cy", :lost)
    record(teacher, "Ann 12, Bo 13")
    seen = chain_of(teacher, "Ann")
    record(teacher, each("Di 14", "Bo 13", "Di 11, Di 14", "Gus 13, Gus none"))
    end_loan(teacher, "Di", :lost)
    teacher.send(Server.students.remove(Seen.of(all_records(teacher)[2].snapshot)))
    _ = accept(teacher, seen)
    expect missing_list(teacher) == "11 Ann (Period 1), 14 Di (Period 2)"
  })
}

test "a chain that's unfinished or in a conflict isn't offered, or taken by a straight call" {
  play(() => {
    teacher =
      school_during_check(each("Ann 12", "Ann 12, Bo 13, Cy 13", "Ann 12, Bo none, Cy 11, Di 11"))
    chains = teacher.send(Server.board.show()).mixups.chains
    expect chains is [chain] and chain.acceptance is none
    forged = Acceptance { links: chains[0].links, history_sizes: [1, 1], is_last_missing: false }
    expect_refused(teacher, Seen.of(forged))
  })
}

test "nothing but one whole chain is accepted, and only from a teacher" {
  play(() => {
    teacher = school_during_check(anns_chain)
    seen = chain_of(teacher, "Ann")
    links = seen.value.links
    for part in [[], links[..2].list(), links[1..].list(), links.reversed(), links + links] {
      forged = Acceptance { links: part, history_sizes: part.map(_ => 1), is_last_missing: false }
      expect_refused(teacher, Seen.of(forged))
    }

    expect joined("ann").send(Server.settling.accept_chain(seen)) fails e and e.kind is :forbidden
  })
}

test "a crash or a failing disk never leaves a chain half accepted" {
  set_time_limit(2m)
  play(() => {
    teacher = school_during_check(anns_chain)
    same_call = teacher.with_header("idempotency-key", "k1")
    accepting = Server.settling.accept_chain(chain_of(teacher, "Ann"))
    accepted = ("Ann 12, Bo 13, Di 14, Ed 15, Flo 16", "11 Ann (Period 1)")
    _ = simulate(() => same_call.post_call(accepting))
    after_fault = (loan_list(teacher), missing_list(teacher))
    expect after_fault == (first_loans, "") or after_fault == accepted
    same_call.send(accepting)
    expect (loan_list(teacher), missing_list(teacher)) == accepted
  })
}

// ## Its card on the board

test "a chain names whom to ask, and her answer closes the circle" with test_tabs {
  play(() => {
    tab = school_during_check("Ann 12, Bo 14").open_tab(chains_tab)
    expect tab.texts(css("[role=tab] .badge")) == ["0", "1", "0", "4"]
    expect tab.is_visible("Nobody has reported Ann's #11") and tab.is_visible("Ask Di")
    expect tab.is_visible("They haven't reported. If they have #11, this becomes a circle.")
    expect handovers(tab) == ["Ann #12 Bo", "Bo #14 Di"]

    tab.click("Record for Di")
    tab.type("Number on the calculator", "11")
    tab.click("Save")
    expect tab.texts(css("[role=tab] .badge")) == ["1", "0", "0", "3"]
  })
}

test "each kind of chain says what's missing and whom to ask" with test_tabs {
  play(() => {
    (answers, title, asked, advice) = each(
      ("Ann 12, Bo none", "Nobody has reported Ann's #11", "Ask Ann", "where #11 was last seen"),
      ("Ann 12, Bo 99", "Nobody has reported Ann's #11", "Ask Bo", "#99, which isn't on loan"),
      ("Ann 12, Bo 13, Cy 13", "Nobody has reported Ann's #11", "Ask Bo", "#13, and so did"),
      ("Ann none, Bo 11, Cy 11", "There's a conflict over Ann's #11", "Ask Ann", "their own back"),
      ("Gus 12", "Gus has a calculator, but no loan", "Ask Bo", "someone else has theirs"),
    )
    tab = school_during_check(answers).open_tab(chains_tab)
    expect tab.texts(css(".chain h3, .ask strong")) == [Text(title), Text(asked)]
    expect tab.has_text(css(".ask"), advice)
  })
}

test "a chain that can't be accepted still says that its last student has a missing calculator"
    with test_tabs {
  play(() => {
    teacher = school_during_check("")
    end_loan(teacher, "Cy", :lost)
    record(teacher, "Ann 12, Bo 13, Di 11, Ed 11")
    tab = teacher.open_tab(chains_tab)
    expect tab.texts(css(".chain h3, .ask strong"))
      == ["There's a conflict over Ann's #11", "Ask Bo"]
    expect tab.has_text(css(".ask"), "They have the missing #13.")
    expect tab.texts(css(".chain button")) == ["Record"]
  })
}

test "once a chain's calculators are handed over, only the missing one is left" with test_tabs {
  play(() => {
    tab = school_during_check("Ann 12, Bo 13, Cy none").open_tab(chains_tab)
    tab.click("These have been handed over: Ann")
    expect tab.is_visible("Bo has #12. Cy has #13.")
    tab.click("Yes, they do")
    expect handovers(tab).is_empty() and tab.is_visible("Nobody has reported Ann's #11")
  })
}

// ## Accepting one, on the page

// Opens the question about the chain that begins with this student, and returns what it says.
fn ask(tab: BrowserTab, name: Str) -> List<Text> {
  tab.click("Accept this chain: {name}")
  tab.texts(css("dialog :is(li, p)"))
}

fn latest_line(teacher: TestClient, name: Str) -> Text {
  teacher.open_tab("/students/{named(teacher, name).id}").texts(css(".history span"))[0]
}

fn is_refused(tab: BrowserTab) -> Bool { tab.has_text(css("body"), "so nothing was saved") }

// Ann's #11 has gone missing.
fn after_anns_chain() -> TestClient {
  teacher = school_during_check(anns_chain)
  teacher.send(Server.settling.accept_chain(chain_of(teacher, "Ann")))
  teacher
}

test "the question spells out a chain, and accepting it clears it from the board" with test_tabs {
  play(() => {
    teacher = school_during_check(anns_chain)
    (tab, cys) = (teacher.open_tab(chains_tab), joined("cy").open_tab("/"))
    tab.type("Class", each("All classes", "Period 1"))
    expect ask(tab, "Ann") == [
      "Ann keeps #12.",
      "Bo keeps #13.",
      "Cy is left with none.",
      "#11 goes missing.",
      "The check is still waiting for 3 students.",
    ]

    tab.set_network(each(:ok, :lost_reply(1)))
    tab.click("Accept")
    wait(45s)
    expect tab.count(css(".chain")) == 0 and not is_refused(tab)
    expect ["Ann", "Bo", "Cy"].map(name => latest_line(teacher, name))
      == ["Kept #12 in place of #11", "Kept #13 in place of #12", "#13 was passed on"]
    expect missing_list(teacher) == "11 Ann (Period 1)"
    expect cys.is_visible("#13 was passed on") and cys.is_visible("You have no calculator on loan.")
  })
}

test "the question's count of those who are waiting follows the check, and the rest stays"
    with test_tabs {
  play(() => {
    teacher = school_during_check("{anns_chain}, Di 15, Ed 14")
    tab = teacher.open_tab(chains_tab)
    question = ask(tab, "Ann")
    expect question[4..] == ["The check is still waiting for 1 student."]
    record(teacher, "Flo 16")
    wait(5s)
    expect tab.texts(css("dialog :is(li, p)"))
      == question[..4].list() + ["The check isn't waiting for anyone."]
  })
}

test "a report that comes in while the question is open stops it only if it bears on the chain"
    with test_tabs {
  (answers, is_stopped) =
    each(("Di 11", true), ("Bo 14, Bo 13", true), ("Di 14", false), ("Di 11, Di 14", false))
  play(() => {
    teacher = school_during_check(anns_chain)
    tab = teacher.open_tab(chains_tab)
    question = ask(tab, "Ann")
    for answer in answers.split(',') {
      record(teacher, answer)
      wait(5s)
    }

    expect tab.texts(css("dialog li")) == question[..3]
    tab.click("Accept")
    expect is_refused(tab) == is_stopped
    expect (loan_list(teacher), missing_list(teacher))
      == if is_stopped {
        (first_loans, "")
      } else {
        ("Ann 12, Bo 13, Di 14, Ed 15, Flo 16", "11 Ann (Period 1)")
      }
  })
}

test "a student keeps a missing calculator, and her own takes its place on the list"
    with test_tabs {
  play(() => {
    teacher = after_anns_chain()
    record(teacher, "Di 11, Ed 15, Flo 16")
    tab = teacher.open_tab(chains_tab)
    expect tab.is_visible("Di (Period 2) has the missing #11.")
    expect teacher.send(Server.missing.list())[0].holders.map(it => it.name) == ["Di"]
    expect ask(tab, "Di") == [
      "Di keeps #11.",
      "#14 goes missing.",
      "#11 stops being missing.",
      "The check isn't waiting for anyone.",
    ]

    tab.click("Accept")
    expect named(teacher, "Di").issued == 11 and missing_list(teacher) == "14 Di (Period 2)"
    expect not tab.has_text(css("main"), "turned up")
  })
}

test "once a colleague has marked its number Found, a chain has to be asked about again"
    with test_tabs {
  play(() => {
    teacher = after_anns_chain()
    record(teacher, "Gus 11")
    gus = Seen.of(teacher.send(Server.students.one(named(teacher, "Gus").id)).snapshot)
    expect teacher.send(Server.students.remove(gus)) fails e and e.message.contains("missing")

    tab = teacher.open_tab(chains_tab)
    expect ask(tab, "Gus")[..3]
      == ["Gus keeps #11.", "Nothing goes missing.", "#11 stops being missing."]
    teacher.send(Server.missing.mark_found(Seen.of(teacher.send(Server.missing.list())[0])))
    wait(each(0s, 5s))
    tab.click("Accept")
    expect is_refused(tab) and named(teacher, "Gus").found == 11

    wait(5s)
    expect ask(tab, "Gus")[2] == "#11 is neither on loan nor missing, so it may be misread."
    tab.click("Accept")
    expect latest_line(teacher, "Gus") == "Borrowed #11" and missing_list(teacher) == ""
  })
}

test "the question warns of a number that may be misread, and Cancel changes nothing"
    with test_tabs {
  play(() => {
    teacher = school_during_check("Gus 11, Ann 99")
    tab = teacher.open_tab(chains_tab)
    expect ask(tab, "Gus") == [
      "Gus keeps #11.",
      "Ann keeps #99.",
      "Nothing goes missing.",
      "#99 is neither on loan nor missing, so it may be misread.",
      "The check is still waiting for 5 students.",
    ]

    tab.click("Cancel")
    expect loan_list(teacher) == first_loans
    _ = ask(tab, "Gus")
    tab.click("Accept")
    expect ["Gus", "Ann"].map(name => latest_line(teacher, name))
      == ["Borrowed #11", "Kept #99 in place of #11"]
  })
}

test "a chain of one who has none is written off" with test_tabs {
  play(() => {
    teacher = school_during_check("Cy none")
    tab = teacher.open_tab(chains_tab)
    expect ask(tab, "Cy")[..2] == ["Cy is left with none.", "#13 goes missing."]
    tab.click("Accept")
    expect latest_line(teacher, "Cy") == "#13 was written off as lost"
  })
}

test "a chain that can't be accepted has no button for that" with test_tabs {
  answers = each("Ann 12", "Ann 12, Bo 13, Cy 13", "Ann 12, Bo none, Cy 11, Di 11")
  play(() => {
    tab = school_during_check(answers).open_tab(chains_tab)
    expect tab.count(css(".chain")) == 1 and not tab.is_visible("Accept this chain: Ann")
  })
}
