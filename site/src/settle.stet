// The four ways to settle mix-ups. Each has its question, its call to the server and its message.
import calls { Seen }
import widgets/dialog { AlertDialog }
import widgets/toasts
import ../../src/borrowers { Borrower }
import ../../src/mixups { Acceptance, Circle, Link }
import ../../src/settling

// ## Questions that go with their card
// A card calls one of these, and its question is withdrawn if the card leaves the board.

pub action accept_circle(circle: Circle) {
  overlap if running

  outcome = circle.students.filter_map(it => some("{it.name} keeps #{try it.found}.")).join(" ")
  if await dialog.confirm("Make this the new assignment?", outcome, accept: "Reassign") {
    // allow(unchecked-edit): this is the circle that the question spelled out.
    await Server.settling.accept(Seen.of(circle.links))
    toasts.show("{circle.students.size} calculators were reassigned.", kind: :success)
  }
}

// `takers` are the students who get their own calculators back.
pub action hand_back(takers: List<Borrower>, links: List<Link>) {
  overlap if running

  outcome = takers.filter_map(it => some("{it.name} has #{try it.issued}.")).join(" ")
  if await dialog.confirm("Do they have their own again?", outcome, accept: "Yes, they do") {
    // allow(unchecked-edit): these are the handovers that the question spelled out.
    await Server.settling.hand_back(Seen.of(links))
    toasts.show("Their reports are up to date.", kind: :success)
  }
}

// ## Questions that stay open
// The board keeps one of these, so that it outlasts its card or its button, and only the server
// decides what a change stops.

// What the board showed when the teacher asked. This mustn't follow later changes, since the server
// takes her to have seen it.
pub type Question = all_circles(AcceptAllQuestion) | chain(ChainQuestion)

// `outsider_count` is how many of the circles' students aren't in the class that the board showed.
pub data AcceptAllQuestion { circles: List<List<Link>>, outsider_count: Int }

pub data ChainQuestion { students: List<Borrower>, acceptance: Acceptance }

// `waiting_count` is for the whole check, since any of those students may have a chain's
// calculator.
pub view QuestionDialog(edit question: Question?, waiting_count: Int) {
  match @question {
    some(:all_circles(asked)) => <AcceptAllDialog
      question={asked}
      on.accept={
        @question = none
        accept_all(asked)
      }
      on.close={@question = none}
    />
    some(:chain(asked)) => <ChainDialog
      question={asked}
      waiting_count={waiting_count}
      on.accept={
        @question = none
        await accept_chain(asked)
      }
      on.close={@question = none}
    />
    none => {}
  }
}

view AcceptAllDialog(question: AcceptAllQuestion, on.accept, on.close) {
  live title = "Accept {question.circles.size.with_noun("circle", "circles")}?"
  live students = question.circles.sum(links => links.size).with_noun("student", "students")
  live outsiders = question.outsider_count.with_noun("is in another class", "are in other classes")

  <AlertDialog aria-label={@title} on.close={on.close()}>
    <h2>{@title}</h2>
    <p>
      {@students}
      if question.outsider_count > 0 { ", of whom {@outsiders}," }
      " will keep the calculators that they reported."
    </p>
    <footer>
      <button autofocus on.click={on.close()}>"Cancel"</button>
      <button class="primary" on.click={on.accept()}>"Reassign"</button>
    </footer>
  </AlertDialog>
}

action accept_all(question: AcceptAllQuestion) {
  overlap if running

  tally = await Server.settling.accept_all(question.circles)
  calculators = tally.calculators.with_noun("calculator was", "calculators were")
  done = "{counted(tally.circles)} accepted, and {calculators} reassigned."
  left_out = question.circles.size - tally.circles
  if left_out == 0 {
    toasts.show(done, kind: :success)
  } else {
    why = "{counted(left_out)} left out, having changed since you asked."
    toasts.show("{done} {why}", kind: :warning, duration: 0s)
  }
}

fn counted(circles: Int) -> Text { circles.with_noun("circle was", "circles were") }

view ChainDialog(question: ChainQuestion, waiting_count: Int, on.accept, on.close) {
  live first = question.students[0]
  live last = question.students[question.students.size - 1]
  live is_last_missing = question.acceptance.is_last_missing

  <AlertDialog aria-label="Accept this chain?" class="roomy" on.close={on.close()}>
    <h2>"Accept this chain?"</h2>
    <ul class="outcomes">
      for student in question.students {
        <li>
          if student.found is some(number) {
            "{student.name} keeps #{number}."
          } else {
            "{student.name} is left with none."
          }
        </li>
      }
    </ul>
    if @first.issued is some(number) {
      <p><strong>"#{number} goes missing."</strong></p>
    } else {
      <p>"Nothing goes missing."</p>
    }
    if @last.found is some(number) {
      if @is_last_missing {
        <p><strong>"#{number} stops being missing."</strong></p>
      } else {
        <p class="alert warning">
          "#{number} is neither on loan nor missing, so it may be misread."
        </p>
      }
    }
    <p>
      if waiting_count == 0 {
        "The check isn't waiting for anyone."
      } else {
        "The check is still waiting for {waiting_count.with_noun("student", "students")}."
      }
    </p>
    <footer>
      <button autofocus on.click={on.close()}>"Cancel"</button>
      <button class="primary" on.click={on.accept()}>"Accept"</button>
    </footer>
  </AlertDialog>
}

fn accept_chain(question: ChainQuestion) {
  // allow(unchecked-edit): this is the chain that the question spelled out.
  await Server.settling.accept_chain(Seen.of(question.acceptance))
  toasts.show("The chain was accepted.", kind: :success)
}
