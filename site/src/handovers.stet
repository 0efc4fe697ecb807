// Who should hand what to whom.
import ../../src/borrowers { Borrower }
import ./parts { Tag, whereabouts }

// Each student hands what's in her bag to the next.
pub view Handovers(students: [Borrower]) {
  <ol class="handovers">
    for i, giver in students key i {
      (some(number), some(taker)) = (giver.found, students.get(i + 1)) else continue
      <li>
        <Who student={giver}/>
        <span class="passing">"hands " <Tag number={number}/> " to"</span>
        <Who student={taker}/>
      </li>
    }
  </ol>
}

// A student, and where to find her.
pub view Who(student: Borrower) {
  <span class="who">
    <a href="/students/{student.id}"><strong>{student.name}</strong></a>
    <small>{student.class}</small>
    <small>{whereabouts(student.teacher, student.room)}</small>
  </span>
}
