// The students who haven't reported, class by class.
import ../../src/borrowers { Borrower }
import ./answer_dialog { RecordButton }
import ./parts { Tag, by_class, whereabouts }

pub view WaitingList(students: [Borrower]) {
  if students.is_empty() { <p class="empty">"Everyone who has a loan has reported."</p> }
  <div class="tiles">
    for classmates in by_class(students) key classmates[0].class_id {
      first = classmates[0]
      <article class="card stack waiting">
        <hgroup><h3>{first.class}</h3><p>{whereabouts(first.teacher, first.room)}</p></hgroup>
        <ul class="list">
          for student in classmates {
            <li>
              <div>{student.name}</div>
              if student.issued is some(number) { <Tag number={number}/> }
              <RecordButton student={student}/>
            </li>
          }
        </ul>
      </article>
    }
  </div>
}
