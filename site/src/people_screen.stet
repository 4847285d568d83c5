// The moderators' list of accounts. For anyone else the query is refused, and they get the error
// page.
import avatar { Avatar }
import icons { Icon }
import extra/data_table
import widgets/menus
import widgets/toasts
import ../../src/account
import ../../src/people { Invitee, Person }
import ../../src/roles { Role }
import ./layout { Field, Shell }

// The invitations that ended when their sender was disabled or demoted.
data Withdrawal { sender: Text, invitees: List<Invitee> }

// These outlast a visit to another screen, since the server no longer has those names.
var withdrawals: List<Withdrawal> = []

view PeopleScreen() at "/people" in Shell {
  live everyone = await Server.people.list()
  live is_admin = await Server.account.is_admin()

  <title>"People"</title>
  <hgroup>
    <h1>"People"</h1>
    <p>"Everyone here reads every thread. Moderators also protect threads and rule on disputes."</p>
  </hgroup>
  for i, withdrawal in @withdrawals key i {
    <WithdrawalNotice withdrawal={withdrawal} on.dismiss={_ = @withdrawals.remove(i)}/>
  }
  <div class="columns">
    <div class="wide"><PeopleTable everyone={@everyone} is_admin={@is_admin}/></div>
    <div><InviteForm is_admin={@is_admin}/></div>
  </div>
}

view PeopleTable(everyone: List<Person>, is_admin: Bool) {
  live columns = [
    data_table.column("name", "Name"),
    data_table.column("email", "Email"),
    data_table.column("role", "Role"),
    data_table.actions_column("Actions"),
  ]
  live table = data_table.table(everyone, person => person.id, @columns, default_sort: "name")

  <data_table.Table table={@table} label="People">
    view cell(person, field) {
      match field {
        "name" => <span class="row person"><Avatar name={person.name}/>{person.name}</span>
        "email" => "{person.email}"
        "role" => <span class="row">
          {person.role.name}
          if person.is_invited { <span class="badge">"Invited"</span> }
          if person.is_disabled { <span class="badge danger">"Disabled"</span> }
        </span>
        else => if person.may_change { <PersonMenu person={person} is_admin={is_admin}/> }
      }
    }
  </data_table.Table>
  if @table.page_count > 1 { <data_table.Footer table={@table}/> }
}

view PersonMenu(person: Person, is_admin: Bool) {
  <menus.Menu class="ghost icon" aria-label="Change {person.email}">
    view label() { <Icon name={icons.ellipsis}/> }
    for role in Role.all.filter(it => is_admin and it != person.role) key role {
      <menus.MenuItem
        on.click={report_withdrawn(person, await Server.people.set_role(person.id, role))}
      >
        "Make {role.name}"
      </menus.MenuItem>
    }
    <menus.MenuItem
      on.click={report_withdrawn(
        person,
        await Server.people.set_disabled(person.id, not person.is_disabled),
      )}
    >
      if person.is_disabled { "Enable" } else { "Disable" }
    </menus.MenuItem>
    if person.is_invited {
      <menus.MenuItem on.click={await Server.people.withdraw(person.id)}>
        "Withdraw invitation"
      </menus.MenuItem>
    }
  </menus.Menu>
}

fn report_withdrawn(sender: Person, invitees: List<Invitee>) {
  if not invitees.is_empty() {
    @withdrawals.push(Withdrawal { sender: sender.name, invitees })
  }
}

// A toast would cover the form that invites them again. Taking the focus brings this into view.
view WithdrawalNotice(withdrawal: Withdrawal, on.dismiss) {
  <div class="alert warning stack withdrawal" role="alert" tabindex="-1" autofocus>
    <p>
      "These invitations from {withdrawal.sender} were withdrawn. Invite any real newcomers again."
    </p>
    <ul>
      for invitee in withdrawal.invitees key invitee.email {
        <li>"{invitee.name} ({invitee.email})"</li>
      }
    </ul>
    <div><button type="button" class="small" on.click={on.dismiss()}>"Dismiss"</button></div>
  </div>
}

view InviteForm(is_admin: Bool) {
  <form
    class="card"
    on.submit={
      await Server.people.invite(form)
      form.reset()
      toasts.show("The invitation is on its way.", kind: :success)
    }
  >
    <h2>"Invite someone"</h2>
    <Field label="Their name" name="name" required autocomplete="off"/>
    <Field label="Their email" name="email" type="email" required autocomplete="off"/>
    <label>
      "Their role"
      <select name="role">
        for role in Role.all.filter(it => is_admin or it is :member) key role {
          <option value={role}>{role.name}</option>
        }
      </select>
    </label>
    if is_admin {
      <p class="muted fine">"An admin can demote or disable any other admin, including you."</p>
    }
    <button class="primary">"Invite"</button>
  </form>
}
