// Everyone in a roll call, with the most urgent first.
import locale
import extra/data_table { DataTable, FilterOption }
import ../../share/status { Status }
import ../../src/board { Person }
import ./person_parts { StatusBadge }

pub view EveryoneTable(people: List<Person>, on.open: Text) {
  live statuses = Status.all.map(status => FilterOption { value: status.name, label: status.label })
  live columns = [
    data_table.column("name", "Name", cell_class: "fact"),
    data_table.column("branch", "Branch", filter: true),
    data_table.column("status", "Status", options: @statuses, cell_class: "fact"),
    data_table.column("source", "Says who", cell_class: "fact"),
    data_table.column("heard_at", "When"),
    data_table.column("note", "Latest note", sortable: false, cell_class: "wrap"),
  ]
  live table = data_table.table(people, person => person.id, @columns, default_sort: "status,name")

  <DataTable table={@table} label="Everyone">
    view cell(person, field) {
      match field {
        "name" => <button class="link" on.click={on.open(person.id)}>{person.name}</button>
        "status" => <StatusBadge person={person}/>
        "heard_at" => if person.heard_at is some(at) { {locale.date_time(at)} }
        else => "{@table.cell_text(person, field)}"
      }
    }
  </DataTable>
}
