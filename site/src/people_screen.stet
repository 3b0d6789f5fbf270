// The staff's list of accounts. For anyone else the query is refused, and they get the error page.
import fields
import icons { Icon }
import router
import extra/data_table { DataTable }
import widgets/dialog
import widgets/menus
import widgets/toasts
import ../../src/account
import ../../src/people { Person }
import ../../src/roles { Role }
import ./layout { Field, Shell }
import ./parts { FormButtons }

data Row { id: Text, name: Text, email: Text, role: Text, status: Text }

Row is fields.Fields

table label_of(role: Role) -> Str {
  :student    => "Student"
  :instructor => "Instructor"
  :office     => "Office"
}

fn row_of(person: Person) -> Row {
  status = if person.is_disabled {
    "Disabled"
  } else if person.is_invited {
    "Invited"
  } else {
    "Active"
  }

  Row { id: person.id, name: person.name, email: person.email, role: label_of(person.role), status }
}

view PeopleScreen() at "/people" in Shell {
  live everyone = await Server.people.list()
  live me = await Server.account.me()
  live columns = [
    data_table.column("name", "Name", also_shows: ["email"]),
    data_table.column("role", "Role", filter: true),
    data_table.column("status", "Status", filter: true),
    data_table.actions_column("Actions"),
  ]

  live table =
    data_table.table(@everyone.map(row_of), row => row.id, @columns, default_sort: "name")
  var is_inviting = false

  <title>"People"</title>
  <header>
    <hgroup>
      <h1>"People"</h1>
      <p>"Students can also create their own accounts, on the sign-in page."</p>
    </hgroup>
    <button class="primary" on.click={@is_inviting = true}>
      <Icon name={icons.user_plus}/>
      "Invite someone"
    </button>
  </header>
  <DataTable table={@table} label="People">
    view cell(row, field) {
      if field == "name" {
        <div class="titled"><strong>{row.name}</strong><small>{row.email}</small></div>
      } else if field != "actions" {
        {@table.cell_text(row, field)}
      } else if @everyone.first_where(it => it.id == row.id) is some(person) and person.may_change {
        <PersonMenu person={person} is_office={@me.role is :office}/>
      }
    }
  </DataTable>
  if @is_inviting {
    <InviteDialog is_office={@me.role is :office} on.close={@is_inviting = false}/>
  }
}

view PersonMenu(person: Person, is_office: Bool) {
  <menus.Menu class="ghost icon small" aria-label="Change {person.email}">
    view label() { <Icon name={icons.ellipsis}/> }
    // The list of students leaves out some who may have classes, such as those who are disabled.
    if is_office and person.role is :student {
      <menus.MenuItem on.click={router.push("/students/{person.id}")}>
        "Open their record"
      </menus.MenuItem>
    }
    for role in Role.all.filter(it => is_office and it != person.role) key role {
      <menus.MenuItem on.click={await Server.people.set_role(person.id, role)}>
        "Make {role.name}"
      </menus.MenuItem>
    }
    <menus.MenuItem on.click={await Server.people.set_disabled(person.id, not person.is_disabled)}>
      if person.is_disabled { "Enable" } else { "Disable" }
    </menus.MenuItem>
    if person.is_invited {
      <menus.MenuItem on.click={await Server.people.withdraw(person.id)}>
        "Withdraw the invitation"
      </menus.MenuItem>
    }
  </menus.Menu>
}

view InviteDialog(is_office: Bool, on.close) {
  <dialog.Dialog aria-label="Invite someone" on.close={on.close()}>
    <h2>"Invite someone"</h2>
    <form
      on.submit={
        await Server.people.invite(form)
        toasts.show("They'll get a link by email.", kind: :success)
        on.close()
      }
    >
      <Field label="Their name" name="name" required autocomplete="off"/>
      <Field label="Their email" name="email" type="email" required autocomplete="off"/>
      <label>
        "Their role"
        <select name="role">
          for role in Role.all.filter(it => is_office or it is :student) key role {
            <option value={role}>{label_of(role)}</option>
          }
        </select>
      </label>
      if is_office {
        <p class="muted">
          "Anyone in the office can demote or disable anyone else in it, including you."
        </p>
      }
      <FormButtons submit="Invite" on.cancel={on.close()}/>
    </form>
  </dialog.Dialog>
}
