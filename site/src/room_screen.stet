// Where keepers manage people and the currency. Anyone else is refused, and gets the error page.
import editing { Draft }
import icons { Icon }
import extra/data_table { column }
import widgets/menus
import widgets/toasts
import ../../share/prices { Currency }
import ../../src/account
import ../../src/people { Person }
import ../../src/roles { Role }
import ../../src/upkeep
import ./layout { Field, Shell }

table role_title(role: Role) -> Str {
  :drummer => "Drummer"
  :keeper  => "Keeper"
}

view RoomScreen() at "/room" in Shell {
  live everyone = await Server.people.list()
  live me = await Server.account.me()

  <title>"The room"</title>
  <header>
    <hgroup>
      <h1>"The room"</h1>
      <p>"When someone leaves, disable their account. They're still charged for their hours."</p>
    </hgroup>
  </header>
  <PeopleTable everyone={@everyone}/>
  <div class="columns"><InviteForm/><CurrencyForm currency={@me.currency}/></div>
}

view PeopleTable(everyone: List<Person>) {
  live columns = [
    column("name", "Name"),
    column("email", "Email"),
    column("role", "Role"),
    data_table.actions_column("Change"),
  ]
  live table =
    data_table.table(everyone, person => person.id, @columns, default_sort: "name", is_paged: false)

  <data_table.Table table={@table} label="People">
    view cell(person, field) {
      match field {
        "role" if person.is_disabled => <span class="badge">"Disabled"</span>
        "role" if person.is_invited => <span class="badge warning">"Invited"</span>
        "role" => "{role_title(person.role)}"
        "actions" => if person.may_change { <PersonMenu person={person}/> }
        else => "{@table.cell_text(person, field)}"
      }
    }
  </data_table.Table>
}

view PersonMenu(person: Person) {
  <menus.Menu class="ghost icon small" aria-label="Change {person.name}">
    view label() { <Icon name={icons.ellipsis}/> }
    for role in Role.all if role != person.role {
      <menus.MenuItem on.click={await Server.people.set_role(person.id, role)}>
        "Make a {role.name}"
      </menus.MenuItem>
    }
    <menus.MenuItem on.click={await Server.people.set_disabled(person.id, not person.is_disabled)}>
      if person.is_disabled { "Enable" } else { "Disable" }
    </menus.MenuItem>
    if person.is_invited {
      <menus.MenuItem on.click={await Server.people.withdraw(person.id)}>
        "Withdraw the invitation"
      </menus.MenuItem>
    }
  </menus.Menu>
}

view InviteForm() {
  <form
    class="card"
    on.submit={
      await Server.people.invite(form)
      form.reset()
      toasts.show("Their invitation is on its way.", kind: :success)
    }
  >
    <h2>"Invite someone"</h2>
    <Field label="Their name" name="name" required autocomplete="off"/>
    <Field label="Their email" name="email" type="email" required autocomplete="off"/>
    <label>
      "Their role"
      <select name="role">
        for role in Role.all { <option value={role}>{role_title(role)}</option> }
      </select>
    </label>
    <p class="muted">"A keeper can make charges, and can demote or disable any other keeper."</p>
    <footer><button class="primary">"Invite"</button></footer>
  </form>
}

view CurrencyForm(currency: Currency) {
  var draft = Draft.of(currency)

  <form
    class="card"
    edits={edit @draft}
    key={1}
    on.submit={
      await Server.upkeep.set_currency(form)
      toasts.show("The currency has been saved.", kind: :success)
    }
  >
    <label>
      "Currency"
      <select value={edit @draft}>
        for choice in Currency.all { <option value={choice}>{choice.title}</option> }
      </select>
    </label>
    <p class="muted">
      "Prices aren't converted, and the currency is fixed by the first charge or payment."
    </p>
    <footer><button>"Save currency"</button></footer>
  </form>
}
