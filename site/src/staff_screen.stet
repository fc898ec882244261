// The planner's staff list.
import calls
import icons { Icon }
import extra/data_table { DataTable }
import widgets/dialog
import ../../src/branches
import ../../src/staff { ListedEmployee, Record, SignIn }
import ./layout { Shell }
import ./staff_forms { EmployeeEditor, NewEmployee, PasteDialog }

view StaffScreen() at "/staff" in Shell {
  live listed = await Server.staff.list()
  live all_branches = await Server.branches.list()
  live joined_count = @listed.count(it => it.sign_in is :joined)
  var is_adding = false
  var is_pasting = false
  var editing_id: Text? = none

  <title>"Staff"</title>
  <main class="flow">
    <header>
      <hgroup>
        <h1>"Staff"</h1>
        <p>
          "{@listed.size.with_noun("person", "people")} listed, {@joined_count} with an account"
        </p>
      </hgroup>
      <button on.click={@is_pasting = true}>
        <Icon name={icons.clipboard_paste}/>"Paste a spreadsheet"
      </button>
      <button class="primary" disabled={@all_branches.is_empty()} on.click={@is_adding = true}>
        <Icon name={icons.plus}/>"Add a person"
      </button>
    </header>
    if @listed.is_empty() {
      <div class="empty">
        <Icon name={icons.users}/>
        <h2>"Nobody is on the list yet"</h2>
        <p>"Paste everyone from a spreadsheet, or add them one at a time."</p>
        if @all_branches.is_empty() {
          <a href="/branches">"To add them one at a time, begin with a branch"</a>
        }
      </div>
    } else {
      <StaffTable listed={@listed} on.edit={@editing_id = value}/>
    }
  </main>
  if @is_pasting { <PasteDialog on.close={@is_pasting = false}/> }
  if @is_adding {
    <NewEmployee choices={@all_branches} on.close={@is_adding = false}/>
  }
  if @listed.first_where(it => it.record.id == @editing_id) is some(employee) {
    <EmployeeEditor record={employee.record} choices={@all_branches} on.close={@editing_id = none}/>
  }
}

view StaffTable(listed: List<ListedEmployee>, on.edit: Text) {
  live columns = [
    data_table.column("record.details.name", "Name", cell_class: "fact"),
    data_table.column("branch", "Branch", filter: true, cell_class: "fact"),
    data_table.column("record.details.phone", "Phone", sortable: false, cell_class: "fact"),
    data_table.column("record.details.other_phone", "Other phone", sortable: false, hidden: true),
    data_table.column("record.details.email", "Email", cell_class: "fact"),
    data_table.column("sign_in", "Account", filter: true),
    data_table.actions_column("Actions", width: 96),
  ]
  live table = data_table.table(listed, employee => employee.record.id, @columns)

  <DataTable table={@table} label="Staff">
    view cell(employee, field) {
      match field {
        "sign_in" => <SignInStatus sign_in={employee.sign_in}/>
        "actions" => <EmployeeButtons
          record={employee.record}
          on.edit={on.edit(employee.record.id)}
        />
        else => "{@table.cell_text(employee, field)}"
      }
    }
  </DataTable>
}

view SignInStatus(sign_in: SignIn) {
  match sign_in {
    :joined => <span class="status success">"Joined"</span>
    :not_joined => <span class="status warning">"Not joined"</span>
    :no_email => <span class="status">"No email"</span>
  }
}

view EmployeeButtons(record: Record, on.edit) {
  live name = record.details.name
  live decision = calls.deciding_on(record)

  <button class="ghost icon" aria-label="Edit {@name}" on.click={on.edit()}>
    <Icon name={icons.pencil}/>
  </button>
  <button
    class="ghost icon"
    aria-label="Remove {@name}"
    on.click={
      detail = "They'll be left out of future roll calls. Past ones keep their name."
      if await dialog.confirm("Remove {@name}?", detail, accept: "Remove", is_destructive: true) {
        await Server.staff.remove(@decision.seen)
      }
    }
  >
    <Icon name={icons.trash}/>
  </button>
}
