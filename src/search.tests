// What a loan table's search finds.
import test_tabs { BrowserTab, css }
import server/scenarios { wait }
import ./main { play }
import ./school { add_class, named, school_during_check }

with scenarios, test_tabs

fn found(tab: BrowserTab, search: Str) -> List<Text> {
  tab.type("Search", search)
  wait(1s)
  tab.texts(css("tbody a"))
}

test "#11 finds those who have it on loan or in their bag, as 11 does" {
  is_one_class = each(false, true)
  play(() => {
    teacher = school_during_check("Bo 11")
    class_page = "/classes/{named(teacher, "Ann").class_id}"
    tab = teacher.open_tab(if is_one_class { class_page } else { "/loans" })
    for search in ["11", "#11"] { expect found(tab, search) == ["Ann", "Bo"] }
    expect found(tab, "#99").is_empty() and found(tab, "bo #11") == ["Bo"]
  })
}

test "a row is found by each word that it shows, and a # finds no more than its number" {
  set_time_limit(5m)
  is_one_class = each(false, true)
  play(() => {
    // There's every status, and numbers that have one another inside them.
    teacher = school_during_check("Ann 11, Bo 1, Cy 999999, Di 1211, Ed 1211, Flo none")
    class_page = "/classes/{named(teacher, "Ann").class_id}"
    tab = teacher.open_tab(if is_one_class { class_page } else { "/loans" })
    (names, rows) = (tab.texts(css("tbody a")), tab.texts(css("tbody tr")))
    expect rows.size == if is_one_class { 3 } else { 7 }

    var showing = Map<Text, List<Text>>()
    for at, row in rows {
      for word in row.words() { showing.get_or_insert(word, []).push(names[at]) }
    }

    for word, students in showing {
      listed = found(tab, word)
      expect students.filter(name => not listed.has(name)) == []
      if word.strip_prefix("#") is some(number) {
        by_number = found(tab, number)
        expect listed.all(name => by_number.has(name))
      }
    }
  })
}

test "a # that has no number after it finds only the names that have one" {
  play(() => {
    teacher = school_during_check("")
    _ = add_class(teacher, "Lab #B", "Ms. Rivera", "", "Hal")
    tab = teacher.open_tab("/loans")
    for search in ["#", "#b", "lab #"] { expect found(tab, search) == ["Hal"] }
  })
}

test "a search clears the ticks" {
  play(() => {
    tab = school_during_check("").open_tab("/loans")
    tab.click("Select Ann")
    expect found(tab, each("ann", "#11")) == ["Ann"] and not tab.is_checked("Select Ann")
  })
}
