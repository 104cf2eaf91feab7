// The managers' list of accounts. For anyone else the query is refused, and they get the error
// page.
import avatar { Avatar }
import fields
import icons { Icon }
import extra/data_table { DataTable, column }
import widgets/dialog
import widgets/menus
import widgets/toasts
import ../../share/roles { Role }
import ../../src/people { Person }
import ./layout { Field, Shell }

data PersonRow { name: Text, email: Text, role: Text, status: Text, id: Text }

PersonRow is fields.Fields

fn PersonRow.new(person: Person) -> PersonRow {
  status = if person.is_disabled {
    "Disabled"
  } else if person.is_invited {
    "Invited"
  } else {
    "Active"
  }

  PersonRow {
    name: person.name,
    email: person.email,
    role: person.role.label,
    status,
    id: person.id,
  }
}

view PeopleScreen() at "/people" in Shell {
  live everyone = await Server.people.list()
  live columns = [
    column("name", "Name"),
    column("email", "Email"),
    column("role", "Role", filter: true),
    column("status", "Status"),
    data_table.actions_column("Change"),
  ]
  live table = data_table.table(
    @everyone.map(person => PersonRow(person)),
    row => row.id,
    @columns,
    default_sort: "name",
  )
  var is_inviting = false

  <title>"People"</title>
  <header>
    <hgroup>
      <h1>"People"</h1>
      <p>"Everyone joins by invitation. Freelance converters see only their own requests."</p>
    </hgroup>
    <button class="primary" on.click={@is_inviting = true}>
      <Icon name={icons.plus}/>"Invite someone"
    </button>
  </header>
  <DataTable table={@table} label="People">
    view cell(row, field) {
      match field {
        "name" => <span class="person"><Avatar name={row.name}/>{row.name}</span>
        "status" => <span class="status" class.success={row.status == "Active"}>{row.status}</span>
        "actions" => {
          if @everyone.first_where(it => it.id == row.id) is some(person) and person.may_change {
            <PersonMenu person={person}/>
          }
        }
        else => "{@table.cell_text(row, field)}"
      }
    }
  </DataTable>
  if @is_inviting { <InviteDialog on.close={@is_inviting = false}/> }
}

view PersonMenu(person: Person) {
  <menus.Menu class="ghost icon small" aria-label="Change {person.email}">
    view label() { <Icon name={icons.ellipsis}/> }
    for role in Role.all {
      <menus.RadioItem
        checked={role == person.role}
        on.click={await Server.people.set_role(person.id, role)}
      >
        {role.label}
      </menus.RadioItem>
    }
    <hr/>
    <menus.MenuItem on.click={await Server.people.set_disabled(person.id, not person.is_disabled)}>
      if person.is_disabled { "Enable account" } else { "Disable account" }
    </menus.MenuItem>
    if person.is_invited {
      <menus.MenuItem on.click={await Server.people.withdraw(person.id)}>
        "Withdraw invitation"
      </menus.MenuItem>
    }
  </menus.Menu>
}

view InviteDialog(on.close) {
  <dialog.Dialog aria-label="Invite someone" on.close={on.close()}>
    <form
      on.submit={
        await Server.people.invite(form)
        toasts.show("The invitation is on its way.", kind: :success)
        await on.close()
      }
    >
      <h2>"Invite someone"</h2>
      <Field label="Their name" name="name" required autocomplete="off"/>
      <Field label="Their email" name="email" type="email" required autocomplete="off"/>
      <label>
        "Their role"
        <select name="role">
          for role in Role.all { <option value={role}>{role.label}</option> }
        </select>
      </label>
      <p class="muted">"A manager can demote or disable any other manager, including you."</p>
      <footer>
        <button type="button" on.click={on.close()}>"Cancel"</button>
        <button class="primary">"Invite"</button>
      </footer>
    </form>
  </dialog.Dialog>
}
