// Without a byte-order mark, Excel garbles a name such as Ana Díaz.
import test_tabs
import server/scenarios
import ./main { play }
import ./school { end_loan, named, school_during_check }
import ./students

with scenarios, test_tabs

test "each download begins with one byte-order mark, and is in UTF-8" {
  set_time_limit(2m)
  (address, first_title) = each(("/loans", "Student,"), ("/missing", "Calculator,"))
  play(() => {
    teacher = school_during_check("")
    _ = teacher.send(Server.students.add(named(teacher, "Ann").class_id, "Ana Díaz, 42"))
    end_loan(teacher, "Ana Díaz", :lost)
    tab = teacher.open_tab(address)
    tab.click("Download")
    bytes = tab.downloads()[0].body
    expect bytes[..3] == [0xef, 0xbb, 0xbf] and bytes[3..].starts_with(first_title)
    expect bytes.contains("Ana Díaz")
  })
}
