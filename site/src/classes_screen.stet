// The department's classes.
import icons { Icon }
import ../../src/classes { ListedClass }
import ./class_forms { NewClassDialog }
import ./layout { Shell }
import ./parts { whereabouts }

view ClassesScreen() at "/classes" in Shell {
  live listed = await Server.classes.list()
  var is_adding = false

  <title>"Classes"</title>
  <header>
    <hgroup>
      <h1>"Classes"</h1>
      <p>"Every class that borrows from the department's calculators."</p>
    </hgroup>
    <button class="primary" on.click={@is_adding = true}>
      <Icon name={icons.plus}/>"Add a class"
    </button>
  </header>
  if @listed.is_empty() {
    <p class="empty">"There are no classes yet. Add one, and then paste in its students."</p>
  }
  <ul class="tiles">
    for class in @listed { <ClassTile listed={class}/> }
  </ul>
  if @is_adding { <NewClassDialog on.close={@is_adding = false}/> }
}

view ClassTile(listed: ListedClass) {
  <li>
    <a class="card stack tile" href="/classes/{listed.id}" aria-label={listed.details.name}>
      <hgroup>
        <h2>{listed.details.name}</h2>
        <p>{whereabouts(listed.details.teacher, listed.details.room)}</p>
      </hgroup>
      <p class="row">
        <span class="badge">{listed.student_count.with_noun("student", "students")}</span>
        <span class="badge">"{listed.loan_count} on loan"</span>
      </p>
    </a>
  </li>
}
