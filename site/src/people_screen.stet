// The planner's list of accounts. For anyone else the query is refused, and they get the error
// page.
import extra/data_table { DataTable }
import ../../src/people { Person }
import ../../src/roles { Role }
import ./layout { Field, Shell }

view PeopleScreen() at "/people" in Shell {
  live everyone = await Server.people.list()
  live columns = [
    data_table.column("name", "Name"),
    data_table.column("email", "Email"),
    data_table.column("role", "Role", filter: true),
    data_table.actions_column("Actions", width: 300),
  ]
  live table =
    data_table.table(@everyone, person => person.id, @columns, default_sort: "-role,name")

  <title>"Planners and accounts"</title>
  <main class="flow">
    <header>
      <hgroup>
        <h1>"Planners and accounts"</h1>
        <p>"Have more than one planner, since an earthquake can cut off any of you."</p>
      </hgroup>
    </header>
    <DataTable table={@table} label="Accounts">
      view cell(person, field) {
        match field {
          "role" => <RoleBadges person={person}/>
          "actions" => if person.may_change { <AccountButtons person={person}/> }
          else => "{@table.cell_text(person, field)}"
        }
      }
    </DataTable>
    <section><h2>"Invite another planner"</h2><InviteForm/></section>
  </main>
}

view RoleBadges(person: Person) {
  <span class="row">
    <span class="badge" class.primary={person.role is :planner}>{person.role.name}</span>
    if person.is_invited { <span class="badge warning">"invited"</span> }
    if person.is_disabled { <span class="badge danger">"disabled"</span> }
  </span>
}

view AccountButtons(person: Person) {
  other_role = if person.role is :planner { Role.employee } else { Role.planner }
  verb = if person.is_disabled { "Enable" } else { "Disable" }

  <button
    class="ghost small"
    aria-label="Make {person.email} {other_role.name}"
    on.click={await Server.people.set_role(person.id, other_role)}
  >
    "Make {other_role.name}"
  </button>
  <button
    class="ghost small"
    aria-label="{verb} {person.email}"
    on.click={await Server.people.set_disabled(person.id, not person.is_disabled)}
  >
    {verb}
  </button>
  if person.is_invited {
    <button
      class="ghost small"
      aria-label="Delete {person.email}"
      on.click={await Server.people.withdraw(person.id)}
    >
      "Delete"
    </button>
  }
}

view InviteForm() {
  <form
    class="card invite"
    on.submit={
      await Server.people.invite(form)
      form.reset()
    }
  >
    <Field label="Their name" name="name" required autocomplete="off"/>
    <Field label="Their email" name="email" type="email" required autocomplete="off"/>
    <p class="muted">"A planner can demote or disable any other planner, including you."</p>
    <button class="primary">"Invite"</button>
  </form>
}
