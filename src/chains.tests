// Accepts chains by calls to the server. chain_question.tests does it on the page.
import calls { Seen }
import server/scenarios { TestClient }
import ./account { joined }
import ./board
import ./check_days
import ./loans
import ./main { play }
import ./missing
import ./mixups { Acceptance }
import ./rows { LoanChange }
import ./school {
  all_records, chain_of, end_loan, first_loans, loan_list, missing_list, named, record,
  school_during_check,
}
import ./settling
import ./students

with scenarios

const anns_chain = "Ann 12, Bo 13, Cy none"

// Accepts the chain, and returns the lines of history that this adds.
fn accept(teacher: TestClient, seen: Seen<Acceptance>) -> List<(Text, Int, LoanChange)> {
  before = all_records(teacher)
  teacher.send(Server.settling.accept_chain(seen))
  var lines = List<(Text, Int, LoanChange)>()
  for at, file in all_records(teacher) {
    expect file.student.found == before[at].student.found
    for entry in file.history[..file.history.size - before[at].history.size] {
      lines.push((file.student.name, entry.number, entry.change))
    }
  }

  lines
}

fn expect_refused(teacher: TestClient, seen: Seen<Acceptance>) {
  before = (all_records(teacher), missing_list(teacher))
  expect teacher.send(Server.settling.accept_chain(seen)) fails e
    and e.message.contains("nothing was saved")
  expect (all_records(teacher), missing_list(teacher)) == before
}

test "each student keeps what she has, and the first one's calculator goes missing" {
  play(() => {
    teacher = school_during_check(anns_chain)
    expect accept(teacher, chain_of(teacher, "Ann"))
      == [("Ann", 12, :reassigned(11)), ("Bo", 13, :reassigned(12)), ("Cy", 13, :passed_on)]
    expect loan_list(teacher) == "Ann 12, Bo 13, Di 14, Ed 15, Flo 16"
    expect missing_list(teacher) == "11 Ann (Period 1)"
    expect teacher.send(Server.board.show()).mixups.chains.is_empty()

    record(teacher, "Di 11")
    expect accept(teacher, chain_of(teacher, "Di")) == [("Di", 11, :reassigned(14))]
    expect missing_list(teacher) == "14 Di (Period 2)"
  })
}

test "nothing goes missing if the first student had no loan" {
  play(() => {
    teacher = school_during_check("Gus 11, Ann 99")
    expect accept(teacher, chain_of(teacher, "Gus"))
      == [("Ann", 99, :reassigned(11)), ("Gus", 11, :lent)]
    expect loan_list(teacher) == "Ann 99, Bo 12, Cy 13, Di 14, Ed 15, Flo 16, Gus 11"
    expect missing_list(teacher) == ""
  })
}

test "a lone student who has none has lost hers, even once the check has closed" {
  play(() => {
    teacher = school_during_check("Cy none")
    teacher.send(Server.check_days.set_open(1, each(true, false)))
    expect accept(teacher, chain_of(teacher, "Cy")) == [("Cy", 13, :ended(:lost))]
    expect missing_list(teacher) == "13 Cy (Period 1)"
  })
}

test "a chain isn't accepted once a report that bears on it has changed, even back again" {
  play(() => {
    teacher = school_during_check(anns_chain)
    seen = chain_of(teacher, "Ann")
    record(teacher, each("Di 11", "Bo 14, Bo 13", "Di 11, Gus 11", "Gus 13", "Cy 99, Cy none"))
    expect_refused(teacher, seen)
  })
}

test "a chain isn't accepted once one of its loans has changed, even back again" {
  play(() => {
    teacher = school_during_check("Gus 11, Ann 12, Bo 99")
    seen = chain_of(teacher, "Gus")
    student = named(teacher, each("Gus", "Ann", "Bo"))
    if student.issued is none { teacher.send(Server.loans.lend(student.id, 20)) }
    end_loan(teacher, student.name, :mistake)
    if student.issued is some(number) { teacher.send(Server.loans.lend(student.id, number)) }
    expect chain_of(teacher, "Gus").value.links == seen.value.links
    expect_refused(teacher, seen)
  })
}

test "a chain isn't accepted once its last number has been found or lent, or a new check starts" {
  play(() => {
    teacher = school_during_check("")
    end_loan(teacher, "Cy", :lost)
    (is_missing, is_new_check) = each((true, false), (false, false), (false, true))
    record(teacher, if is_missing { "Ann 13" } else { "Ann 99" })
    seen = chain_of(teacher, "Ann")
    if is_new_check {
      teacher.send(Server.check_days.start(1, "April check"))
    } else if is_missing {
      teacher.send(Server.missing.mark_found(Seen.of(teacher.send(Server.missing.list())[0])))
    } else {
      teacher.send(Server.loans.lend(named(teacher, "Gus").id, 99))
    }

    expect_refused(teacher, seen)
  })
}

test "nothing else stops a chain" {
  play(() => {
    teacher = school_during_check("")
    end_loan(teacher, "Cy", :lost)
    record(teacher, "Ann 12, Bo 13")
    seen = chain_of(teacher, "Ann")
    record(teacher, each("Di 14", "Bo 13", "Di 11, Di 14", "Gus 13, Gus none"))
    end_loan(teacher, "Di", :lost)
    teacher.send(Server.students.remove(Seen.of(all_records(teacher)[2].snapshot)))
    _ = accept(teacher, seen)
    expect missing_list(teacher) == "11 Ann (Period 1), 14 Di (Period 2)"
  })
}

test "a chain that's unfinished or in a conflict isn't offered, or taken by a straight call" {
  play(() => {
    teacher =
      school_during_check(each("Ann 12", "Ann 12, Bo 13, Cy 13", "Ann 12, Bo none, Cy 11, Di 11"))
    chains = teacher.send(Server.board.show()).mixups.chains
    expect chains is [chain] and chain.acceptance is none
    forged = Acceptance { links: chains[0].links, history_sizes: [1, 1], is_last_missing: false }
    expect_refused(teacher, Seen.of(forged))
  })
}

test "nothing but one whole chain is accepted, and only from a teacher" {
  play(() => {
    teacher = school_during_check(anns_chain)
    seen = chain_of(teacher, "Ann")
    links = seen.value.links
    for part in [[], links[..2].list(), links[1..].list(), links.reversed(), links + links] {
      forged = Acceptance { links: part, history_sizes: part.map(_ => 1), is_last_missing: false }
      expect_refused(teacher, Seen.of(forged))
    }

    expect joined("ann").send(Server.settling.accept_chain(seen)) fails e and e.kind is :forbidden
  })
}

test "a crash or a failing disk never leaves a chain half accepted" {
  set_time_limit(2m)
  play(() => {
    teacher = school_during_check(anns_chain)
    same_call = teacher.with_header("idempotency-key", "k1")
    accepting = Server.settling.accept_chain(chain_of(teacher, "Ann"))
    accepted = ("Ann 12, Bo 13, Di 14, Ed 15, Flo 16", "11 Ann (Period 1)")
    _ = simulate(() => same_call.post_call(accepting))
    after_fault = (loan_list(teacher), missing_list(teacher))
    expect after_fault == (first_loans, "") or after_fault == accepted
    same_call.send(accepting)
    expect (loan_list(teacher), missing_list(teacher)) == accepted
  })
}
