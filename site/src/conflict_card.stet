// A number that several students have reported.
import ../../src/mixups { Conflict }
import ./answer_dialog { RecordButton }
import ./handovers { Who }
import ./parts { Tag }

pub view ConflictCard(conflict: Conflict) {
  <article class="card stack conflict">
    <hgroup>
      <h3>"{conflict.students.size} students have reported " <Tag number={conflict.number}/></h3>
      <p>
        if conflict.owner is some(owner) {
          "It's on loan to {owner.name} ({owner.class})."
        } else {
          "It isn't on loan to anyone."
        }
      </p>
    </hgroup>
    <ul class="list">
      for student in conflict.students {
        <li>
          <div><Who student={student}/></div>
          <span class="muted">
            if student.issued is some(own) { "Borrowed #{own}" } else { "No loan" }
          </span>
          <RecordButton student={student}/>
        </li>
      }
    </ul>
    <p class="muted">
      "Look at each one's calculator, and record its number. Until then, #{conflict.number} joins no circle."
    </p>
  </article>
}
