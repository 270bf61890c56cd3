// The supervisor's list of accounts, and the form for inviting someone.
import icons { Icon }
import extra/data_table
import widgets/menus
import widgets/toasts
import ../../src/account
import ../../src/people { Person }
import ../../src/roles { Role }
import ./layout { Field, SupervisorShell }

table title(role: Role) -> Str {
  :cashier    => "Cashier"
  :supervisor => "Supervisor"
  :admin      => "Admin"
}

view PeopleScreen() at "/people" in SupervisorShell {
  live everyone = await Server.people.list()
  live is_admin = await Server.account.is_admin()

  <title>"People"</title>
  <main class="flow">
    <header>
      <hgroup>
        <h1>"People"</h1>
        <p>"Disable someone who leaves. They drop off the team, and their results are kept."</p>
      </hgroup>
    </header>
    <div class="columns">
      <div class="stack wide"><PeopleTable everyone={@everyone} is_admin={@is_admin}/></div>
      <InviteForm is_admin={@is_admin}/>
    </div>
  </main>
}

view InviteForm(is_admin: Bool) {
  <form
    class="card"
    style.align-self="start"
    on.submit={
      await Server.people.invite(form)
      form.reset()
      toasts.show("We've emailed them a link to choose a password.", kind: :success)
    }
  >
    <h2>"Invite someone"</h2>
    <Field label="Their name" name="name" required autocomplete="off"/>
    <Field label="Their email" name="email" type="email" required autocomplete="off"/>
    <label>
      "Their role"
      <select name="role">
        for role in Role.all.filter(it => is_admin or it is :cashier) key role {
          <option value={role}>{title(role)}</option>
        }
      </select>
    </label>
    if is_admin {
      <p class="muted">"An admin can demote or disable any other admin, including you."</p>
    }
    <button class="primary">"Invite"</button>
  </form>
}

view PeopleTable(everyone: List<Person>, is_admin: Bool) {
  live columns = [
    data_table.column("name", "Name"),
    data_table.column("email", "Email"),
    data_table.column("role", "Role"),
    data_table.actions_column("Changes"),
  ]
  live table = data_table.table(everyone, row => row.id, @columns, default_sort: "name")

  <data_table.Table table={@table} label="People">
    view cell(person, field) {
      match field {
        "role" => {
          "{title(person.role)} "
          if person.is_invited { <span class="badge">"Invited"</span> }
          if person.is_disabled { <span class="badge warning">"Disabled"</span> }
        }
        "actions" => {
          if person.may_change { <PersonMenu person={person} is_admin={is_admin}/> }
        }
        else => "{@table.cell_text(person, field)}"
      }
    }
  </data_table.Table>
  if (@table.total else 0) > @table.page.size { <data_table.Footer table={@table}/> }
}

view PersonMenu(person: Person, is_admin: Bool) {
  <menus.Menu class="ghost icon small" aria-label="Change {person.email}">
    view label() { <Icon name={icons.ellipsis}/> }
    for role in Role.all.filter(it => is_admin and it != person.role) key role {
      <menus.MenuItem on.click={Server.people.set_role(person.id, role)}>
        "Make {role.name}"
      </menus.MenuItem>
    }
    <menus.MenuItem on.click={Server.people.set_disabled(person.id, not person.is_disabled)}>
      if person.is_disabled { "Enable" } else { "Disable" }
    </menus.MenuItem>
    if person.is_invited {
      <menus.MenuItem on.click={Server.people.withdraw(person.id)}>
        "Withdraw invitation"
      </menus.MenuItem>
    }
  </menus.Menu>
}
