// The list of past roll calls, and how things stood when each ended.
import icons { Icon }
import locale
import extra/data_table
import ../../src/history { Summary }
import ./everyone_table { EveryoneTable }
import ./layout { Shell }
import ./person_sheet { PersonSheet }
import ./tallies { Branches, Covered, Totals }

view HistoryScreen() at "/history" in Shell {
  live past = await Server.history.list()

  <title>"History"</title>
  <main class="flow">
    <header>
      <hgroup><h1>"History"</h1><p>"How things stood when each roll call ended."</p></hgroup>
    </header>
    if @past.is_empty() {
      <div class="empty"><Icon name={icons.archive}/><h2>"No roll call has ended yet"</h2></div>
    } else {
      <HistoryTable past={@past}/>
    }
  </main>
}

view HistoryTable(past: List<Summary>) {
  live columns = [
    data_table.column("occasion", "Roll call", cell_class: "fact"),
    data_table.column("covered", "Covered", cell_class: "wrap"),
    data_table.column("started_at", "Started"),
    data_table.column("length", "Lasted", cell_class: "fact"),
    data_table.column("missing", "Accounted for", cell_class: "fact"),
    data_table.column("needed_help", "Needing help", cell_class: "fact"),
    data_table.column("open_count", "Branches able to open", cell_class: "fact"),
  ]
  live table = data_table.table(past, summary => summary.id, @columns)

  <data_table.Table table={@table} label="Past roll calls">
    view cell(summary, field) {
      match field {
        "occasion" => <a class="row-link" href="/history/{summary.id}">{summary.occasion.title}</a>
        "started_at" => "{locale.date_time(summary.started_at)}"
        "length" => "{locale.duration(summary.length)}"
        "missing" => "{summary.size - summary.missing} of {summary.size}"
        "open_count" => "{summary.open_count} of {summary.branch_count}"
        else => "{@table.cell_text(summary, field)}"
      }
    }
  </data_table.Table>
  <data_table.Footer table={@table}/>
}

view PastRollCall(id: Text) at "/history/{id}" in Shell {
  live past = await Server.history.one(id)
  live roll_call = @past.board.roll_call
  var open_id: Text? = none

  <title>{@roll_call.occasion.title}</title>
  <main class="flow">
    <header>
      <hgroup>
        <h1>{@roll_call.occasion.title}</h1>
        <p>
          "From {locale.date_time(@roll_call.started_at)} until {locale.date_time(@past.ended_at)}"
        </p>
        <Covered board={@past.board}/>
      </hgroup>
      <span class="badge">"Ended"</span>
    </header>
    <Totals board={@past.board}/>
    <Branches board={@past.board}/>
    <section>
      <h2>"Everyone"</h2><EveryoneTable people={@past.board.people} on.open={@open_id = value}/>
    </section>
  </main>
  if @past.board.people.first_where(it => it.id == @open_id) is some(person) {
    <PersonSheet roll_call_id={id} person={person} on.close={@open_id = none}/>
  }
}
