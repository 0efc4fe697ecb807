// Adds students to a class from a pasted list, and shows how that list will be read.
import widgets/dialog { Dialog }
import widgets/toasts
import ../../share/roster
import ../../src/students
import ./parts { Tag }

type Preview = lines(List<roster.Line>) | problem(Text)

fn preview(list: Str) -> Preview {
  :lines(roster.read(list) catch problem { return :problem(problem.message) })
}

pub view RosterDialog(class_id: Str, on.close) {
  var list = ""

  <Dialog aria-label="Add students to this class" class="roomy" on.close={on.close()}>
    <form
      on.submit={
        added = await Server.students.add(class_id, @list)
        toasts.show("{added.with_noun("student", "students")} added.", kind: :success)
        @list = ""
        on.close()
      }
    >
      <h2>"Add students"</h2>
      <p class="muted">
        "Type a student on each line, or paste columns from a spreadsheet. Only the name is needed. Students sign in with the email address that you give here."
      </p>
      <label>
        "Name, email, calculator number"
        <textarea
          rows="5"
          value={edit @list}
          placeholder="Ana Díaz, ana@school.example, 12"
          autofocus
        ></textarea>
      </label>
      match preview(@list) {
        :problem(message) => <p class="alert warning">{message}</p>
        :lines(lines) => if not lines.is_empty() { <PreviewList lines={lines}/> }
      }
      <footer>
        <button type="button" on.click={on.close()}>"Cancel"</button>
        <button class="primary">"Add to the class"</button>
      </footer>
    </form>
  </Dialog>
}

view PreviewList(lines: [roster.Line]) {
  <ul class="list preview" aria-label="Students to add">
    for i, line in lines key i {
      <li>
        <div>
          <span>{line.name}</span>
          <small>{line.email else "No email, so a teacher reports for them"}</small>
        </div>
        if line.number is some(number) { <Tag number={number}/> }
      </li>
    }
  </ul>
}
