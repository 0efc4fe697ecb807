// The part of the board that concerns one class, or all of them.
import ../../src/board { Board }
import ../../src/borrowers { Borrower }
import ../../src/missing { MissingCalculator }
import ../../src/mixups { Chain, Circle, Conflict }

pub const all_classes = "All classes"

// `class_id` is "" for all classes.
pub data Findings {
  class_id: Text,
  class_name: Text,
  students: List<Borrower>,
  waiting: List<Borrower>,
  circles: List<Circle>,
  chains: List<Chain>,
  conflicts: List<Conflict>,
  turned_up: List<MissingCalculator>,
}

pub fn Findings.new(latest: Board, chosen_class: Str) -> Findings {
  // A class that has been emptied or deleted would hide every mix-up, so all are shown instead.
  member = latest.students.first_where(it => it.class_id == chosen_class)
  class_id = member?.class_id else ""
  students = latest.students.filter(student => is_shown(student, class_id))
  Findings {
    class_id,
    class_name: member?.class else all_classes,
    students,
    waiting: students.filter(student => student.status is :waiting),
    circles: latest.mixups.circles.filter(it => involves(it.students, class_id)),
    chains: latest.mixups.chains.filter(it => involves(it.students, class_id)),
    conflicts: latest.mixups.conflicts.filter(
      it => involves(it.students, class_id) or it.owner?.class_id == class_id
    ),
    turned_up: latest.turned_up.filter(entry => concerns(entry, class_id)),
  }
}

// Counts the students in the circles who are from other classes.
pub fn Findings.outsider_count(self) -> Int {
  @circles.sum(circle => circle.students.count(it => not is_shown(it, @class_id)))
}

fn is_shown(student: Borrower, class_id: Str) -> Bool {
  class_id == "" or student.class_id == class_id
}

// A mix-up is shown whole if any of its students is in the class.
fn involves(students: [Borrower], class_id: Str) -> Bool {
  students.any(student => is_shown(student, class_id))
}

fn concerns(entry: MissingCalculator, class_id: Str) -> Bool {
  class_id == ""
    or entry.last_borrower?.class_id == class_id
    or entry.holders.any(student => student.class_id == class_id)
}
