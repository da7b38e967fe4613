// The dispatchers' list of accounts, with each person's role or job.
import avatar { Avatar }
import fields
import icons { Icon }
import extra/data_table { DataTable }
import widgets/menus { Menu, MenuItem }
import ../../src/account
import ../../src/people { Person }
import ../../src/roles { Role }
import ./layout { Shell }
import ./people_forms { InviteDialog, JobDialog }

view PeopleScreen() at "/people" in Shell {
  live everyone = await Server.people.list()
  live is_admin = await Server.account.is_admin()
  var is_inviting = false

  <title>"People"</title>
  <header>
    <hgroup><h1>"People"</h1><p>"Nobody sees a run until they're given a job here."</p></hgroup>
    <button class="primary" on.click={@is_inviting = true}>
      <Icon name={icons.plus}/>"Invite someone"
    </button>
  </header>
  <PeopleTable everyone={@everyone} is_admin={@is_admin}/>
  if @is_inviting {
    <InviteDialog is_admin={@is_admin} on.close={@is_inviting = false}/>
  }
}

data Row { id: Text, name: Text, email: Text, job: Text }

Row is fields.Fields

fn job_title(person: Person) -> Text {
  match (person.role, person.store_name) {
    (:admin, _) => "Admin"
    (:dispatcher, _) => "Dispatcher"
    (:member, some(store_name)) => "Receiver at {store_name}"
    (:member, none) => person.job.kind.label
  }
}

view PeopleTable(everyone: List<Person>, is_admin: Bool) {
  live rows =
    everyone.map(it => Row { id: it.id, name: it.name, email: it.email, job: job_title(it) })
  live columns = [
    data_table.column("name", "Name"),
    data_table.column("email", "Email"),
    data_table.column("job", "Job"),
    data_table.actions_column("Account"),
  ]
  live table = data_table.table(@rows, row => row.id, @columns, default_sort: "name")
  var edited_id: Text? = none

  <DataTable table={@table} label="People">
    view cell(row, field) {
      if everyone.first_where(it => it.id == row.id) is some(person) {
        match field {
          "name" => <NameCell person={person}/>
          "job" => <JobCell person={person} on.change={@edited_id = row.id}/>
          "actions" => if person.may_change { <AccountMenu person={person} is_admin={is_admin}/> }
          else => "{person.email}"
        }
      }
    }
  </DataTable>
  if everyone.first_where(it => it.id == @edited_id) is some(edited) {
    <JobDialog person={edited} on.close={@edited_id = none}/>
  }
}

view NameCell(person: Person) {
  <div class="row">
    <Avatar name={person.name}/>
    <strong>{person.name}</strong>
    if person.is_invited { <span class="badge">"Invited"</span> }
    if person.is_disabled { <span class="badge">"Disabled"</span> }
  </div>
}

view JobCell(person: Person, on.change) {
  if person.role is :member and not person.is_disabled {
    <button class="link" aria-label="Change the job of {person.email}" on.click={on.change()}>
      <span class.warning={person.job.kind is :unassigned}>{job_title(person)}</span>
      <Icon name={icons.pencil}/>
    </button>
  } else {
    "{job_title(person)}"
  }
}

view AccountMenu(person: Person, is_admin: Bool) {
  <Menu class="ghost icon small" aria-label="Account of {person.email}">
    view label() { <Icon name={icons.ellipsis}/> }
    for role in Role.all.filter(it => is_admin and it != person.role) key role {
      <MenuItem on.click={await Server.people.set_role(person.id, role)}>
        "Make {role.name}"
      </MenuItem>
    }
    <MenuItem on.click={await Server.people.set_disabled(person.id, not person.is_disabled)}>
      if person.is_disabled { "Enable" } else { "Disable" }
    </MenuItem>
    if person.is_invited {
      <MenuItem on.click={await Server.people.withdraw(person.id)}>
        "Withdraw the invitation"
      </MenuItem>
    }
  </Menu>
}
