import test_tabs { css }
import server/scenarios { wait }
import ./main { play }
import ./school { accept_first_circle, chain_of, end_loan, record, school_during_check }
import ./settling

test "a number gives its borrower, who has reported it, and who had it before"
    with scenarios, test_tabs {
  play(() => {
    teacher = school_during_check("Ann 12, Bo 11")
    accept_first_circle(teacher)
    record(teacher, "Ann none, Di 12")

    tab = teacher.open_tab("/whose")
    tab.type("Calculator number", "#12")
    wait(1s)
    expect tab.texts(css(".owner strong")) == ["Ann"]
      and tab.texts(css(".holders strong")) == ["Di"]
    expect tab.texts(css(".history span, .history a"))
      == ["Kept #12 in place of #11", "Ann", "Borrowed #12", "Bo"]

    tab.type("Calculator number", "99")
    wait(1s)
    expect tab.texts(css(".card p")) == ["Nobody", "Nobody"] and not tab.is_visible("Its history")
  })
}

test "a number may have a #, zeros and spaces, but has to be in range" with scenarios, test_tabs {
  play(() => {
    tab = school_during_check("").open_tab("/whose")
    for (typed, is_number) in [("#0", false), (" #011 ", true), ("1000000", false)] {
      tab.type("Calculator number", typed)
      wait(1s)
      expect tab.is_visible("A calculator's number is from 1 to 999999.") == not is_number
      expect tab.texts(css(".owner strong")) == if is_number { ["Ann"] } else { [] }
    }
  })
}

test "a missing calculator is said to be missing, and since when" with scenarios, test_tabs {
  play(() => {
    teacher = school_during_check("")
    end_loan(teacher, "Cy", :lost)
    wait(48h)
    tab = teacher.open_tab("/whose?number=13")
    expect tab.has_text(css(".alert"), "#13 has been missing since Mar 1, 2027.")
    tab.visit("/whose?number=99")
    expect not tab.has_text(css("main"), "missing")
  })
}

test "a calculator's history ends with the student who kept it from a chain"
    with scenarios, test_tabs {
  play(() => {
    teacher = school_during_check("Bo 13, Cy none")
    teacher.send(Server.settling.accept_chain(chain_of(teacher, "Bo")))
    expect teacher.open_tab("/whose?number=13").texts(css(".history span, .history a"))
      == ["Kept #13 in place of #12", "Bo", "#13 was passed on", "Cy", "Borrowed #13", "Cy"]
  })
}
