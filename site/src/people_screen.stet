// The staff's list of accounts. For anyone else the query is refused, and they get the error page.
import calls
import icons { Icon }
import extra/data_table { DataTable, column }
import widgets/dialog
import widgets/menus { Menu, MenuItem }
import widgets/toasts
import ../../src/account
import ../../src/people { Person }
import ../../src/roles { Role }
import ./layout { Field, Shell }

view PeopleScreen() at "/people" in Shell {
  live everyone = await Server.people.list()
  live me = await Server.account.me()

  <title>"People"</title>
  <hgroup>
    <h1>"People"</h1>
    <p>
      "Runners and alumni are members. Managers also invite them and pick lineups. Coaches also set the course."
    </p>
  </hgroup>
  <div class="with-aside">
    <div><PeopleTable everyone={@everyone} is_coach={@me.is_coach}/></div>
    <InviteForm is_coach={@me.is_coach}/>
  </div>
}

view InviteForm(is_coach: Bool) {
  <form
    class="card"
    on.submit={
      await Server.people.invite(form)
      form.reset()
      toasts.show("Their invitation is on its way.", kind: :success)
    }
  >
    <h2>"Invite someone"</h2>
    <Field label="Their name" name="name" required autocomplete="off"/>
    <Field label="Their email" name="email" type="email" required autocomplete="off"/>
    <label>
      "Their role"
      <select name="role">
        for role in Role.all.filter(it => is_coach or it is :member) key role {
          <option value={role}>{role.name}</option>
        }
      </select>
    </label>
    if is_coach {
      <p class="muted">"A coach can demote or disable any other coach, including you."</p>
    }
    <button class="primary">"Invite"</button>
  </form>
}

view PeopleTable(everyone: List<Person>, is_coach: Bool) {
  live columns = [
    column("name", "Name"),
    column("email", "Email"),
    column("role", "Role", filter: true),
    data_table.actions_column("Changes"),
  ]
  live table = data_table.table(everyone, person => person.id, @columns, default_sort: "name")

  <DataTable table={@table} label="People">
    view cell(person, field) {
      match field {
        "name" => <Name person={person}/>
        "actions" => if person.may_change { <PersonMenu person={person} is_coach={is_coach}/> }
        else => "{@table.cell_text(person, field)}"
      }
    }
  </DataTable>
}

view Name(person: Person) {
  "{person.name} "
  if person.is_invited { <span class="badge">"Invited"</span> }
  if person.is_disabled { <span class="badge warning">"Disabled"</span> }
}

view PersonMenu(person: Person, is_coach: Bool) {
  live decision = calls.deciding_on(person.placings)

  action withdraw() {
    skip if running

    legs = person.placings.legs.map(((year, leg)) => "leg {leg} in {year}").join(" and ")
    is_sure = await dialog.confirm(
      "Withdraw the invitation to {person.name}?",
      detail: if legs == "" {
        "They aren't in any lineup."
      } else {
        "They'll be taken off {legs}."
      },
      accept: "Withdraw",
      is_destructive: true,
    )

    if is_sure { await Server.people.withdraw(@decision.seen) }
  }

  <Menu class="ghost icon" aria-label="Change {person.email}">
    view label() { <Icon name={icons.ellipsis}/> }
    for role in Role.all.filter(it => is_coach and it != person.role) key role {
      <MenuItem on.click={await Server.people.set_role(person.id, role)}>
        "Make {role.name}"
      </MenuItem>
    }
    <MenuItem on.click={await Server.people.set_disabled(person.id, not person.is_disabled)}>
      if person.is_disabled { "Enable" } else { "Disable" }
    </MenuItem>
    if person.is_invited {
      <MenuItem on.click={withdraw()}>"Withdraw invitation"</MenuItem>
    }
  </Menu>
}
