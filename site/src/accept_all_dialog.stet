// The question before all of the board's circles are accepted, and the message afterwards.
import widgets/dialog { AlertDialog }
import widgets/toasts
import ../../src/mixups { Link }
import ../../src/settling

// The circles as they were when the teacher asked. This mustn't follow later changes, since the
// server takes her to have seen them. `outsider_count` is how many of their students aren't in the
// class that the board showed.
pub data AcceptAllQuestion { circles: List<List<Link>>, outsider_count: Int }

pub action accept(question: AcceptAllQuestion) {
  overlap if running

  tally = await Server.settling.accept_all(question.circles)
  calculators = tally.calculators.with_noun("calculator was", "calculators were")
  done = "{counted(tally.circles)} accepted, and {calculators} reassigned."
  left_out = question.circles.size - tally.circles
  if left_out == 0 {
    toasts.show(done, kind: :success)
  } else {
    why = "{counted(left_out)} left out, having changed since you asked."
    toasts.show("{done} {why}", kind: :warning, duration: 0s)
  }
}

fn counted(circles: Int) -> Text { circles.with_noun("circle was", "circles were") }

pub view AcceptAllDialog(question: AcceptAllQuestion, on.accept, on.close) {
  live title = "Accept {question.circles.size.with_noun("circle", "circles")}?"
  live students = question.circles.sum(links => links.size).with_noun("student", "students")
  live outsiders = question.outsider_count.with_noun("is in another class", "are in other classes")

  <AlertDialog aria-label={@title} on.close={on.close()}>
    <h2>{@title}</h2>
    <p>
      {@students}
      if question.outsider_count > 0 { ", of whom {@outsiders}," }
      " will keep the calculators that they reported."
    </p>
    <footer>
      <button autofocus on.click={on.close()}>"Cancel"</button>
      <button class="primary" on.click={on.accept()}>"Reassign"</button>
    </footer>
  </AlertDialog>
}
