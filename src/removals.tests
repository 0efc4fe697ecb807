// Removing a student or a class can't be undone, so it mustn't erase what the teacher hasn't seen.
import calls { Seen }
import test_tabs
import server/scenarios { TestClient }
import ./borrowers { Borrower }
import ./check_days
import ./loans { ShownLoan }
import ./main { play }
import ./rows { Entry }
import ./school { add_class, all_records, edit_student, move, named, record, school_during_check }
import ./students { Details, StudentFile }

with scenarios

// What a colleague does meanwhile. At first Hal is alone in the class.
type Change =
  | hal_leaves
  | gus_arrives
  | someone_enrolls
  | hal_gets_an_address
  | hal_loses_a_calculator
  | hal_reports_a_stray
  | the_check_goes_on

fn make(colleague: TestClient, change: Change, class_id: Str) {
  hal = named(colleague, "Hal")
  match change {
    :hal_leaves => move(colleague, "Hal", named(colleague, "Ann").class_id)
    :gus_arrives => move(colleague, "Gus", class_id)
    :someone_enrolls => _ = colleague.send(Server.students.add(class_id, "Ivy"))
    :hal_gets_an_address =>
      edit_student(colleague, "Hal", it => Details { ..it, email: "hal@example.com" })
    :hal_loses_a_calculator => {
      colleague.send(Server.loans.lend(hal.id, 20))
      loan = ShownLoan { student_id: hal.id, number: 20 }
      colleague.send(Server.loans.end(Seen.of([loan]), :lost))
    }
    :hal_reports_a_stray => record(colleague, "Hal 99")
    :the_check_goes_on => {
      record(colleague, "Ann 12")
      colleague.send(Server.check_days.set_open(1, false))
    }
  }
}

// What removing a student erases. The rest of her file is about the check.
fn erasable(file: StudentFile) -> (Borrower, List<Entry>) { (file.student, file.history) }

// Returns the students whom the teacher's answer would remove.
fn at_stake(all: [StudentFile], class_id: Text?) -> List<(Borrower, List<Entry>)> {
  all.map(erasable).filter(((student, _)) => {
    if class_id is some(id) { student.class_id == id } else { student.name == "Hal" }
  })
}

test "whatever a colleague does first, a removal erases just what the teacher saw, or nothing"
    with test_tabs {
  set_time_limit(5m)
  (first, second) = (each(0..Change.all.size), each(0..Change.all.size))
  if second < first { return }
  (is_whole_class, is_call_late) = (each(false, true), each(false, true))
  play(() => {
    teacher = school_during_check("")
    class_id = add_class(teacher, "Period 3", "Ms. Rivera", "", "Hal")
    whole_class = if is_whole_class { some(class_id) } else { none }
    seen = at_stake(all_records(teacher), whole_class)
    tab = teacher.open_tab(
      if is_whole_class { "/classes/{class_id}" } else { "/students/{seen[0].0.id}" }
    )
    tab.click(if is_whole_class { "Delete class" } else { "Remove student" })

    // The page can't know of a change that's made while its call is on the way.
    answer = if is_whole_class { "Delete" } else { "Remove" }
    if is_call_late {
      tab.set_network(:late_request(1500ms))
      tab.click(answer)
    }

    make(teacher, Change.all[first], class_id)
    if second != first { make(teacher, Change.all[second], class_id) }
    before = all_records(teacher)
    is_as_seen = at_stake(before, whole_class) == seen
    scenarios.wait(3s)
    if not is_call_late { tab.click(answer) }
    expect all_records(teacher)
      == before.filter(file => not (is_as_seen and seen.has(erasable(file))))
  })
}
