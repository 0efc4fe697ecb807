// The department's classes.
import icons { Icon }
import ../../src/classes { ListedClass }
import ./class_forms { ClassEditor, NewClassDialog }
import ./layout { Shell }

view ClassesScreen() at "/" in Shell {
  live listed = await Server.classes.list()
  var is_adding = false

  <title>"Classes"</title>
  <header>
    <hgroup>
      <h1>"Classes"</h1>
      <p>"Every class that borrows from the department's calculators."</p>
    </hgroup>
    <button class="primary" on.click={@is_adding = true}>
      <Icon name={icons.plus}/>"Add a class"
    </button>
  </header>
  if @listed.is_empty() {
    <p class="empty">"There are no classes yet. Add one, and then paste in its students."</p>
  }
  <ul class="tiles">
    for class in @listed { <ClassTile listed={class}/> }
  </ul>
  if @is_adding { <NewClassDialog on.close={@is_adding = false}/> }
}

view ClassTile(listed: ListedClass) {
  var is_editing = false

  <li class="card stack">
    <h2>{listed.details.name}</h2>
    <button on.click={@is_editing = true}>"Edit class"</button>
    if @is_editing {
      <ClassEditor listed={listed} on.close={@is_editing = false}/>
    }
  </li>
}
