// Starting a check, and closing it.
import icons { Icon }
import locale
import widgets/dialog { Dialog }
import widgets/menus
import ../../src/check_days
import ../../src/rows { CheckDay }
import ./layout { Field }

pub view CheckHeader(day: CheckDay) {
  // This is the check that was showing when the dialog opened, and doesn't follow `day`.
  var starting_after: Int? = none

  <header>
    <hgroup>
      <h1>{day.title}</h1>
      <p class="row">
        <span class="status" class.success={day.is_open}>
          if day.is_open { "Open to students" } else { "Closed" }
        </span>
        <span>"· Started {locale.moment_date(day.started)}"</span>
      </p>
    </hgroup>
    <div class="row">
      <button on.click={await Server.check_days.set_open(day.id, not day.is_open)}>
        if day.is_open { "Close check" } else { "Reopen check" }
      </button>
      <menus.Menu class="icon" aria-label="More">
        view label() { <Icon name={icons.ellipsis}/> }
        <menus.MenuItem on.click={Window.print()}>"Print this list"</menus.MenuItem>
        <menus.MenuItem on.click={@starting_after = day.id}>"Start a new check…"</menus.MenuItem>
      </menus.Menu>
    </div>
  </header>
  if @starting_after is not none {
    <StartDialog after_id={@starting_after} on.close={@starting_after = none}/>
  }
}

// This takes the board's place until the first check.
pub view FirstSteps(student_count: Int) {
  var is_starting = false

  <hgroup>
    <h1>"Get ready for your first check day"</h1>
    <p>"It takes three steps to find out whose calculator is whose."</p>
  </hgroup>
  <ol class="tiles steps">
    <li class="card stack">
      <h2>"List your classes"</h2>
      <p>"Paste in each student's name, email address and calculator number."</p>
      <a class="button" class.primary={student_count == 0} href="/classes">"Go to classes"</a>
    </li>
    <li class="card stack">
      <h2>"Have students join"</h2>
      <p>
        "They create an account on this site with that address. You can report for anyone who has none."
      </p>
    </li>
    <li class="card stack">
      <h2>"Start a check"</h2>
      <p>
        "Students type in the number that's in their bag, and you see who should hand what to whom."
      </p>
      <button class.primary={student_count > 0} on.click={@is_starting = true}>
        "Start a check"
      </button>
    </li>
  </ol>
  if @is_starting {
    <StartDialog after_id={none} on.close={@is_starting = false}/>
  }
}

view StartDialog(after_id: Int?, on.close) {
  var today = locale.moment_date(Clock.now(), :month_and_day)

  <Dialog aria-label="New check" on.close={on.close()}>
    <form
      on.submit={
        // allow(unchecked-edit): the field only suggests today's date.
        await Server.check_days.start(after_id, form)
        on.close()
      }
    >
      <h2>"New check"</h2>
      <p class="muted">"Students in every class will be asked which calculator they have."</p>
      if after_id is not none {
        <p class="alert warning">
          "This clears every class's reports, along with any mix-ups that you haven't settled. Loans stay as they are. To keep a record, download the loan list first."
        </p>
      }
      <Field label="Name of the check" name="title" value="{@today} check" required/>
      <footer>
        <button type="button" on.click={on.close()}>"Cancel"</button>
        <button class="primary">"Start"</button>
      </footer>
    </form>
  </Dialog>
}
