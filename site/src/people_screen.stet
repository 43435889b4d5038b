// The office's list of accounts. For anyone else the query is refused, and they get the error page.
import icons { Icon }
import extra/data_table { DataTable }
import widgets/dialog
import widgets/menus
import ../../src/account
import ../../src/pairs { CurrentPair }
import ../../src/people { Person }
import ../../src/roles { Role }
import ./layout { Field, NameTag, Shell }

table role_label(role: Role) -> Str {
  :student => "Student"
  :officer => "Housing officer"
  :admin   => "Admin"
}

view PeopleScreen() at "/people" in Shell {
  live everyone = await Server.people.list()
  live is_admin = await Server.account.is_admin()
  var is_inviting = false
  live role_options =
    Role.all.map(role => data_table.FilterOption { value: role.name, label: role_label(role) })
  live columns = [
    data_table.column("name", "Name"),
    data_table.column("email", "Email", cell_class: "address"),
    data_table.column("role", "Role", options: @role_options),
    data_table.actions_column("Actions"),
  ]
  live table = data_table.table(@everyone, person => person.id, @columns, default_sort: "name")

  <title>"People"</title>
  <main class="flow">
    <header>
      <hgroup><h1>"People"</h1><p>"Everyone who has an account."</p></hgroup>
      <button class="primary" on.click={@is_inviting = true}>"Invite someone"</button>
    </header>
    <DataTable table={@table} label="People">
      view cell(person, field) {
        match field {
          "name" => <NameTag name={person.name}/>
          "role" => <RoleCell person={person}/>
          "actions" => if person.may_change { <PersonMenu person={person} is_admin={@is_admin}/> }
          else => "{person.email}"
        }
      }
    </DataTable>
  </main>
  if @is_inviting {
    <InviteDialog is_admin={@is_admin} on.close={@is_inviting = false}/>
  }
}

view RoleCell(person: Person) {
  <span class="row">
    {role_label(person.role)}
    if person.is_invited { <span class="badge">"Invited"</span> }
    if person.is_disabled { <span class="badge danger">"Disabled"</span> }
  </span>
}

view PersonMenu(person: Person, is_admin: Bool) {
  // This asks first if the change does more than it says.
  fn is_sure(question: Str) -> Bool {
    pair = if person.role is :student { await Server.pairs.current(person.id) } else { none }
    detail = warning(person, pair) else return true
    await dialog.confirm(question, detail: detail, accept: "Go ahead", is_destructive: true)
  }

  action set_role(role: Role) {
    skip if running

    article = if role is :student { "a" } else { "an" }
    if await is_sure("Make {person.name} {article} {role.name}?") {
      await Server.people.set_role(person.id, role)
    }
  }

  action set_disabled(is_disabled: Bool) {
    skip if running

    if not is_disabled or await is_sure("Disable {person.name}?") {
      await Server.people.set_disabled(person.id, is_disabled)
    }
  }

  <menus.Menu class="ghost icon" aria-label="Change {person.email}">
    view label() { <Icon name={icons.ellipsis}/> }
    for role in Role.all.filter(it => is_admin and it != person.role) key role {
      <menus.MenuItem on.click={set_role(role)}>"Make {role.name}"</menus.MenuItem>
    }
    <menus.MenuItem on.click={set_disabled(not person.is_disabled)}>
      if person.is_disabled { "Enable" } else { "Disable" }
    </menus.MenuItem>
    if person.is_invited {
      <menus.MenuItem on.click={await Server.people.withdraw(person.id)}>
        "Withdraw invitation"
      </menus.MenuItem>
    }
  </menus.Menu>
}

fn warning(person: Person, pair: CurrentPair?) -> Text? {
  if pair is some(CurrentPair { round_title, roommate_name }) {
    "This doesn't end their pair. Their roommate from “{round_title}”, {roommate_name}, can't join another round until the pair is ended there."
  } else if person.role is :student and not person.is_disabled {
    "If they're in the open round, they'll be taken out of it, and their ranking will be deleted."
  } else if person.role is :admin and not person.is_invited {
    "Every unaccepted invitation to be an officer or admin will be withdrawn, whoever sent it. You can invite those people again."
  } else {
    none
  }
}

view InviteDialog(is_admin: Bool, on.close) {
  <dialog.Dialog aria-label="Invitation" on.close={on.close()}>
    <form
      on.submit={
        await Server.people.invite(form)
        await on.close()
      }
    >
      <h2>"Invite someone"</h2>
      <Field label="Their name" name="name" required autocomplete="off"/>
      <Field label="Their email" name="email" type="email" required autocomplete="off"/>
      <label>
        "Their role"
        <select name="role">
          for role in Role.all.filter(it => is_admin or it is :student) key role {
            <option value={role}>{role_label(role)}</option>
          }
        </select>
      </label>
      if is_admin {
        <p class="muted">"An admin can demote or disable any other admin, including you."</p>
      }
      <footer>
        <button type="button" on.click={on.close()}>"Cancel"</button>
        <button class="primary">"Invite"</button>
      </footer>
    </form>
  </dialog.Dialog>
}
