// A circle, and the two ways to settle it.
import ../../src/mixups { Circle }
import ./handovers { Handovers }
import ./ring { Ring }
import ./settle

pub view CircleCard(circle: Circle) {
  live count = circle.students.size
  live first = circle.students[0]

  <article class="card mixup circle">
    if @count <= ring.max_students { <Ring students={circle.students}/> }
    <div class="stack">
      <hgroup>
        <h3>
          if @count == 2 { "A straight swap" } else { "A circle of {@count}" }
        </h3>
        <p>"One exchange gives everyone their own back. Or let them keep what they have."</p>
      </hgroup>
      <Handovers students={circle.students + [@first]}/>
      <div class="row">
        <button
          class="primary"
          aria-label="Accept as the new assignment: {@first.name}"
          on.click={settle.accept_circle(circle)}
        >
          "Accept as the new assignment"
        </button>
        <button
          aria-label="They've swapped back: {@first.name}"
          on.click={settle.hand_back(circle.students, circle.links)}
        >
          "They've swapped back"
        </button>
      </div>
    </div>
  </article>
}
