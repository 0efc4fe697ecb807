// Small pieces that several screens draw.
import locale
import ../../src/borrowers { Borrower }
import ../../src/missing { Named }

// A calculator's number, drawn as the yellow sticker on its back.
pub view Tag(number: Int) { <span class="tag">"#{number}"</span> }

// Says where to find a class, as in "Ms. Rivera, room 114".
pub fn whereabouts(teacher: Str, room: Str) -> Text {
  if room.is_blank() { Text(teacher) } else { "{teacher}, room {room}" }
}

// Lists students, as in "Di (Period 2) and Bo (Period 1)".
pub fn with_classes(students: [Named]) -> Text {
  students.map(student => "{student.name} ({student.class})").join(" and ")
}

// Groups students by class, in the order of the classes' names. No group is empty.
pub fn by_class(students: [Borrower]) -> List<List<Borrower>> {
  var classes = Map<Text, List<Borrower>>()
  for student in students { classes.get_or_insert(student.class_id, []).push(student) }
  var groups = classes.values()
  locale.sort_by(edit groups, group => group[0].class)
  groups
}
