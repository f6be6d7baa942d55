// The supervisors' list of accounts. For anyone else the query is refused, and they get the error
// page.
import avatar { Avatar }
import editing { Draft }
import icons { Icon }
import extra/data_table
import widgets/menus
import widgets/toasts
import ../../src/account { UserName }
import ../../src/people { Person }
import ../../src/roles { Role }
import ./layout { Field, FormDialog, FormFooter, Shell }

view PeopleScreen() at "/people" in Shell {
  live everyone = await Server.people.list()
  live is_admin = await Server.account.is_admin()
  live columns = [
    data_table.column("name", "Name", cell_class: "wrap"),
    data_table.column("email", "Email"),
    data_table.column("role", "Role"),
    data_table.actions_column("Changes"),
  ]
  live table = data_table.table(@everyone, person => person.id, @columns, default_sort: "name")
  var is_inviting = false

  // The dialog isn't in the person's row, which a new name can move to another page.
  var renaming_id: Text? = none

  <title>"People"</title>
  <header>
    <hgroup><h1>"People"</h1><p>"Everyone here can read the board and take a shift."</p></hgroup>
    <button class="primary" on.click={@is_inviting = true}>
      <Icon name={icons.user_plus}/>"Invite someone"
    </button>
  </header>
  <data_table.Table table={@table} label="People">
    view cell(person, field) {
      match field {
        "name" => <PersonName person={person}/>
        "actions" => if person.may_change {
          <PersonMenu person={person} is_admin={@is_admin} on.rename={@renaming_id = person.id}/>
        }
        else => "{@table.cell_text(person, field)}"
      }
    }
  </data_table.Table>
  <data_table.Footer table={@table}/>
  if @is_inviting {
    <InviteDialog is_admin={@is_admin} on.close={@is_inviting = false}/>
  }
  if @everyone.first_where(it => it.id == @renaming_id) is some(person) {
    <NameDialog person={person} on.close={@renaming_id = none}/>
  }
}

view PersonName(person: Person) {
  <span class="row">
    <Avatar name={person.name}/>
    <span class="written">{person.name}</span>
    if person.is_invited { <span class="badge">"Invited"</span> }
    if person.is_disabled { <span class="badge warning">"Disabled"</span> }
  </span>
}

view PersonMenu(person: Person, is_admin: Bool, on.rename) {
  <menus.Menu class="ghost icon" aria-label="Change {person.email}">
    view label() { <Icon name={icons.ellipsis}/> }
    <menus.MenuItem on.click={on.rename()}>"Change name"</menus.MenuItem>
    for role in Role.all.filter(it => is_admin and it != person.role) key role {
      <menus.MenuItem on.click={Server.people.set_role(person.id, role)}>
        "Make {role.name}"
      </menus.MenuItem>
    }
    <menus.MenuItem on.click={Server.people.set_disabled(person.id, not person.is_disabled)}>
      if person.is_disabled { "Enable" } else { "Disable" }
    </menus.MenuItem>
    if person.is_invited {
      <menus.MenuItem on.click={Server.people.withdraw(person.id)}>
        "Withdraw invitation"
      </menus.MenuItem>
    }
  </menus.Menu>
}

view NameDialog(person: Person, on.close) {
  var draft = Draft<UserName>.of(person.name)

  <FormDialog aria-label="Change a name" on.close={on.close()}>
    <form
      edits={edit @draft}
      key={person.id}
      on.submit={
        await Server.people.change_name(person.id, form)
        toasts.show("The name has been saved.", kind: :success)
        on.close()
      }
    >
      <h2>"Change the name of {person.email}"</h2>
      <Field label="Their name" value={edit @draft} required autofocus autocomplete="off"/>
      <FormFooter submit_label="Save the name" on.cancel={on.close()}/>
    </form>
  </FormDialog>
}

view InviteDialog(is_admin: Bool, on.close) {
  <FormDialog aria-label="Invitation" on.close={on.close()}>
    <form
      on.submit={
        await Server.people.invite(form)
        toasts.show("The invitation is on its way.", kind: :success)
        on.close()
      }
    >
      <h2>"Invite someone"</h2>
      <Field label="Their name" name="name" required autocomplete="off"/>
      <Field label="Their email" name="email" type="email" required autocomplete="off"/>
      <label>
        "Their role"
        <select name="role">
          for role in Role.all.filter(it => is_admin or it is :worker) key role {
            <option value={role}>{role.name}</option>
          }
        </select>
      </label>
      if is_admin {
        <p class="muted">"An admin can demote or disable any other admin, including you."</p>
      }
      <FormFooter submit_label="Invite" on.cancel={on.close()}/>
    </form>
  </FormDialog>
}
