// The teachers' list of accounts. For a student the query is refused, and she gets the error page.
import icons { Icon }
import extra/data_table { Column, DataTable, FilterOption, column }
import widgets/dialog { Dialog }
import widgets/menus { Menu, MenuItem }
import widgets/toasts
import ../../src/account
import ../../src/people { Person }
import ../../src/roles { Role }
import ./layout { Field, Shell }
import ./printed_filters { PrintedFilters }

table title(role: Role) -> Str {
  :student => "Student"
  :teacher => "Teacher"
  :head    => "Department head"
}

view PeopleScreen() at "/people" in Shell {
  live everyone = await Server.people.list()
  live me = await Server.account.me()
  live is_head = @me.role is :head
  live columns: List<Column> = [
    column("name", "Name"),
    column("email", "Email"),
    column("role", "Role", options: Role.all.map(it => FilterOption {
      value: it.name,
      label: title(it),
    })),
    data_table.actions_column("Changes"),
  ]
  live accounts =
    data_table.table(@everyone, person => person.id, @columns, default_sort: "-role,name")
  var is_inviting = false

  <title>"People"</title>
  <header>
    <hgroup>
      <h1>"People"</h1>
      <p>
        "Everyone who can sign in. Students create their own accounts, with the address on their class list."
      </p>
    </hgroup>
    <button class="primary" on.click={@is_inviting = true}>
      <Icon name={icons.mail}/>"Invite someone"
    </button>
  </header>
  <PrintedFilters table={@accounts}/>
  <DataTable table={@accounts} label="Accounts">
    view cell(person, field) {
      match field {
        "role" => <RoleCell person={person}/>
        "actions" => if person.may_change { <Changes person={person} is_head={@is_head}/> }
        else => "{@accounts.cell_text(person, field)}"
      }
    }
  </DataTable>
  if @is_inviting {
    <InviteDialog is_head={@is_head} on.close={@is_inviting = false}/>
  }
}

view RoleCell(person: Person) {
  "{title(person.role)} "
  if person.is_invited { <span class="badge">"Invited"</span> }
  if person.is_disabled { <span class="badge danger">"Disabled"</span> }
}

view Changes(person: Person, is_head: Bool) {
  <Menu class="icon ghost small" aria-label="Change {person.email}">
    view label() { <Icon name={icons.ellipsis}/> }
    for role in Role.all.filter(it => is_head and it != person.role) key role {
      <MenuItem on.click={await Server.people.set_role(person.id, role)}>
        "Make a {title(role).lower_ascii()}"
      </MenuItem>
    }
    <MenuItem on.click={await Server.people.set_disabled(person.id, not person.is_disabled)}>
      if person.is_disabled { "Enable" } else { "Disable" }
    </MenuItem>
    if person.is_invited {
      <MenuItem on.click={await Server.people.withdraw(person.id)}>
        "Withdraw the invitation"
      </MenuItem>
    }
  </Menu>
}

view InviteDialog(is_head: Bool, on.close) {
  <Dialog aria-label="New invitation" on.close={on.close()}>
    <form
      on.submit={
        await Server.people.invite(form)
        toasts.show("The invitation is on its way.", kind: :success)
        on.close()
      }
    >
      <h2>"New invitation"</h2>
      <Field label="Their name" name="name" required autocomplete="off"/>
      <Field label="Their email" name="email" type="email" required autocomplete="off"/>
      <label>
        "Their role"
        <select name="role">
          for role in Role.all.filter(it => is_head or it is :student) key role {
            <option value={role}>{title(role)}</option>
          }
        </select>
      </label>
      if is_head {
        <p class="muted">"A department head can demote or disable any other, including you."</p>
      }
      <footer>
        <button type="button" on.click={on.close()}>"Cancel"</button>
        <button class="primary">"Invite"</button>
      </footer>
    </form>
  </Dialog>
}
