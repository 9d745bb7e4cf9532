// The admins' list of accounts. For anyone else the query is refused, and they get the error page.
import icons { Icon }
import extra/data_table
import widgets/dialog
import widgets/menus
import widgets/toasts
import ../../src/people { Person }
import ../../share/roles { Role }
import ./layout { Field, Shell }

view PeopleScreen() at "/people" in Shell {
  live everyone = await Server.people.list()
  live columns = [
    data_table.column("name", "Name"),
    data_table.column("email", "Email"),
    data_table.column("role", "Role"),
    data_table.actions_column("Actions"),
  ]
  live table = data_table.table(@everyone, person => person.id, @columns, default_sort: "name")
  var is_inviting = false

  <title>"People"</title>
  <header>
    <hgroup><h1>"People"</h1><p>"Only people who are invited can sign in."</p></hgroup>
    <button class="primary" on.click={@is_inviting = true}>
      <Icon name={icons.plus}/>"Invite someone"
    </button>
  </header>
  if not @everyone.any(person => person.role is :product_lead and not person.is_disabled) {
    <p class="alert warning">"There's no product lead, so nobody can rank the features."</p>
  }
  <data_table.DataTable table={@table} label="People">
    view cell(person, field) {
      match field {
        "name" => <span class="row">
          {person.name}
          if person.is_invited { <span class="badge">"Invited"</span> }
          if person.is_disabled { <span class="badge danger">"Disabled"</span> }
        </span>
        "email" => "{person.email}"
        "role" => "{person.role.title}"
        else => if person.may_change { <PersonMenu person={person}/> }
      }
    }
  </data_table.DataTable>
  if @is_inviting { <InviteDialog on.close={@is_inviting = false}/> }
}

view PersonMenu(person: Person) {
  <menus.Menu aria-label="Change {person.email}" class="ghost icon small">
    view label() { <Icon name={icons.ellipsis}/> }
    for role in Role.all.filter(it => it != person.role) key role {
      <menus.MenuItem on.click={await Server.people.set_role(person.id, role)}>
        "Make {role.title.lower_ascii()}"
      </menus.MenuItem>
    }
    <menus.MenuItem on.click={await Server.people.set_disabled(person.id, not person.is_disabled)}>
      if person.is_disabled { "Enable" } else { "Disable" }
    </menus.MenuItem>
    if person.is_invited {
      <menus.MenuItem on.click={await Server.people.withdraw(person.id)}>
        "Withdraw the invitation"
      </menus.MenuItem>
    }
  </menus.Menu>
}

view InviteDialog(on.close) {
  <dialog.Dialog aria-label="Invitation" on.close={on.close()}>
    <form
      on.submit={
        await Server.people.invite(form)
        toasts.show("The invitation is on its way.", kind: :success)
        on.close()
      }
    >
      <h2>"Invite someone"</h2>
      <Field label="Their name" name="name" required autocomplete="off"/>
      <Field label="Their email" name="email" type="email" required autocomplete="off"/>
      <fieldset name="role">
        <legend>"Their role"</legend>
        for role in Role.all key role {
          <label>
            <input type="radio" name="role" value={role.name} aria-label={role.title} required/>
            <span class="titled">{role.title}<small>{role.duties}</small></span>
          </label>
        }
      </fieldset>
      <small class="muted">"An admin can demote or disable any other admin, including you."</small>
      <footer>
        <button type="button" on.click={on.close()}>"Cancel"</button>
        <button class="primary">"Invite"</button>
      </footer>
    </form>
  </dialog.Dialog>
}
