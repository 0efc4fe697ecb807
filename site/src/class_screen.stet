// One class, with its students.
import calls
import icons { Icon }
import router
import widgets/dialog
import ../../src/classes
import ./class_forms { ClassEditor }
import ./layout { Shell }
import ./loan_table { LoanTable }
import ./parts { whereabouts }
import ./roster_dialog { RosterDialog }

view ClassScreen(id: Text) at "/classes/{id}" in Shell {
  live file = await Server.classes.one(id)
  live students = await Server.classes.students_of(id)
  live class = @file.listed
  live decision = calls.deciding_on(@file)
  var is_editing = false
  var is_adding = false

  fn delete() {
    detail = "Its students go too, with their history. This can't be undone."
    if await dialog.confirm(
      "Delete {@class.details.name}?",
      detail,
      accept: "Delete",
      is_destructive: true,
    ) {
      await Server.classes.delete(@decision.seen)
      router.replace("/classes")
    }
  }

  <title>{@class.details.name}</title>
  <header>
    <hgroup>
      <h1>{@class.details.name}</h1>
      <p>{whereabouts(@class.details.teacher, @class.details.room)}</p>
    </hgroup>
    <div class="row">
      <button class="ghost" on.click={await delete()}>"Delete class"</button>
      <button class="ghost" on.click={@is_editing = true}>"Edit class"</button>
      <button class="primary" on.click={@is_adding = true}>
        <Icon name={icons.user_plus}/>"Add students"
      </button>
    </div>
  </header>
  <LoanTable
    students={@students}
    is_one_class={true}
    empty="Nobody is in this class yet. You can paste the whole list from a spreadsheet."
  />
  if @is_editing {
    <ClassEditor listed={@class} on.close={@is_editing = false}/>
  }
  if @is_adding {
    <RosterDialog class_id={id} on.close={@is_adding = false}/>
  }
}
