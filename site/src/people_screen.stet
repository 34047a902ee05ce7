// The keepers' list of accounts. For anyone else the query is refused, and they get the error page.
import icons { Icon }
import extra/data_table { column }
import widgets/menus
import widgets/toasts
import ../../src/people { Person }
import ../../src/roles { Role }
import ./layout { Field, Shell }

table role_title(role: Role) -> Str {
  :drummer => "Drummer"
  :keeper  => "Keeper"
}

view PeopleScreen() at "/people" in Shell {
  live everyone = await Server.people.list()

  <title>"People"</title>
  <h1>"People"</h1>
  <div class="columns">
    <div class="wide"><PeopleTable everyone={@everyone}/></div>
    <InviteForm/>
  </div>
}

view PeopleTable(everyone: List<Person>) {
  live columns = [
    column("name", "Name"),
    column("email", "Email"),
    column("role", "Role"),
    data_table.actions_column("Change"),
  ]
  live table =
    data_table.table(everyone, person => person.id, @columns, default_sort: "name", is_paged: false)

  <data_table.Table table={@table} label="People">
    view cell(person, field) {
      match field {
        "role" if person.is_disabled => <span class="badge">"Disabled"</span>
        "role" if person.is_invited => <span class="badge warning">"Invited"</span>
        "role" => "{role_title(person.role)}"
        "actions" => if person.may_change { <PersonMenu person={person}/> }
        else => "{@table.cell_text(person, field)}"
      }
    }
  </data_table.Table>
}

view PersonMenu(person: Person) {
  <menus.Menu class="ghost icon small" aria-label="Change {person.name}">
    view label() { <Icon name={icons.ellipsis}/> }
    for role in Role.all if role != person.role {
      <menus.MenuItem on.click={await Server.people.set_role(person.id, role)}>
        "Make a {role.name}"
      </menus.MenuItem>
    }
    <menus.MenuItem on.click={await Server.people.set_disabled(person.id, not person.is_disabled)}>
      if person.is_disabled { "Enable" } else { "Disable" }
    </menus.MenuItem>
    if person.is_invited {
      <menus.MenuItem on.click={await Server.people.withdraw(person.id)}>
        "Withdraw the invitation"
      </menus.MenuItem>
    }
  </menus.Menu>
}

view InviteForm() {
  <form
    class="card"
    on.submit={
      await Server.people.invite(form)
      form.reset()
      toasts.show("Their invitation is on its way.", kind: :success)
    }
  >
    <h2>"Invite someone"</h2>
    <Field label="Their name" name="name" required autocomplete="off"/>
    <Field label="Their email" name="email" type="email" required autocomplete="off"/>
    <label>
      "Their role"
      <select name="role">
        for role in Role.all { <option value={role}>{role_title(role)}</option> }
      </select>
    </label>
    <p class="muted">"A keeper can make charges, and can demote or disable any other keeper."</p>
    <footer><button class="primary">"Invite"</button></footer>
  </form>
}
