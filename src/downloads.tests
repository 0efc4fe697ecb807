// The spreadsheets of the loan list and the missing list.
import csv
import test_tabs
import server/scenarios { wait }
import ./loans
import ./main { play }
import ./school { end_loan, named, record, remove_student, school_during_check }
import ./students

with scenarios, test_tabs

test "the loan list can be downloaded as a spreadsheet" {
  play(() => {
    tab = school_during_check("Ann 12").open_tab("/loans")
    tab.click("Download")
    rows = csv.rows(tab.downloads()[0].text(), ',')
    expect rows.size == 8 and rows[0][3..] == ["On loan", "In their bag", "Latest check"]
    expect rows[1] == ["Ann", "ann@example.com", "Period 1", "11", "12", "Has another"]
    expect rows[7] == ["Gus", "", "Period 2", "", "", "No loan"]
  })
}

test "the missing list can be downloaded as a spreadsheet" {
  set_time_limit(2m)
  play(() => {
    teacher = school_during_check("")
    teacher.send(Server.loans.lend(named(teacher, "Gus").id, 9))
    for name in ["Di", "Gus"] { end_loan(teacher, name, :lost) }
    wait(48h)
    end_loan(teacher, "Cy", :lost)
    remove_student(teacher, "Gus")
    record(teacher, "Ed 13, Ann 13, Bo 14")
    tab = teacher.open_tab("/missing")
    tab.click("Download")
    expect csv.rows(tab.downloads()[0].text(), ',')[1..].map(cells => cells.join(" | ")) == [
      "9 | 2027-03-01 |  |  | ",
      "13 | 2027-03-03 | Cy | Period 1 | Ann (Period 1) and Ed (Period 2)",
      "14 | 2027-03-01 | Di | Period 2 | Bo (Period 1)",
    ]
  })
}

// Without a byte-order mark, Excel garbles a name such as Ana Díaz.
test "each download begins with one byte-order mark, and is in UTF-8" {
  set_time_limit(2m)
  (address, first_title) = each(("/loans", "Student,"), ("/missing", "Calculator,"))
  play(() => {
    teacher = school_during_check("")
    _ = teacher.send(Server.students.add(named(teacher, "Ann").class_id, "Ana Díaz, 42"))
    end_loan(teacher, "Ana Díaz", :lost)
    tab = teacher.open_tab(address)
    tab.click("Download")
    bytes = tab.downloads()[0].body
    expect bytes[..3] == [0xef, 0xbb, 0xbf] and bytes[3..].starts_with(first_title)
    expect bytes.contains("Ana Díaz")
  })
}
