// What a loan table's search finds.
import test_tabs { BrowserTab, css }
import server/scenarios { wait }
import ./main { play }
import ./school { checked_school, named }

with scenarios, test_tabs

fn found(tab: BrowserTab, search: Str) -> List<Text> {
  tab.type("Search", search)
  wait(1s)
  tab.texts(css("tbody a"))
}

test "#11 finds those who have it on loan or in their bag, as 11 does" {
  is_one_class = each(false, true)
  play(() => {
    teacher = checked_school("Bo 11")
    class_page = "/classes/{named(teacher, "Ann").class_id}"
    tab = teacher.open_tab(if is_one_class { class_page } else { "/loans" })
    for search in ["11", "#11"] { expect found(tab, search) == ["Ann", "Bo"] }
    expect found(tab, "#99").is_empty()
  })
}
