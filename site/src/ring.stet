// A drawing of a circle. The students sit around it clockwise, with a calculator on each arrow.
import avatar { Avatar }
import ../../src/borrowers { Borrower }

// Any more wouldn't fit, so a larger circle is only listed.
pub const max_students = 6

// Lengths are in hundredths of the drawing's width, and angles in degrees from its top.
const radius = 39.0
const room_for_student = 14.0

fn point(angle: F64) -> (F64, F64) {
  radians = angle.to_radians()
  (50.0 + radius * radians.sin(), 50.0 - radius * radians.cos())
}

pub view Ring(students: [Borrower]) {
  live step = 360.0 / F64(students.size)

  <div class="ring" class.crowded={students.size > 4} aria-hidden="true">
    <svg viewBox="0 0 100 100">
      for i in 0..students.size {
        <Arrow from={F64(i) * @step + room_for_student} to={F64(i + 1) * @step - room_for_student}/>
      }
    </svg>
    for i, student in students key i {
      <Spot angle={F64(i) * @step}><Avatar name={student.name}/></Spot>
      if student.found is some(number) {
        <Spot angle={(F64(i) + 0.46) * @step}><span class="tag">"#{number}"</span></Spot>
      }
    }
  </div>
}

view Arrow(from: F64, to: F64) {
  (start_x, start_y) = point(from)
  (end_x, end_y) = point(to)

  <path d="M {start_x} {start_y} A {radius} {radius} 0 0 1 {end_x} {end_y}"/>
  <path d="M -3 -2.4 L 0 0 L -3 2.6" transform="translate({end_x} {end_y}) rotate({to})"/>
}

view Spot(angle: F64, children: view()) {
  (x, y) = point(angle)

  <div class="spot" style.left="{x}%" style.top="{y}%">children()</div>
}
