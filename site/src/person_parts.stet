// What several of the planner's views show of a person, or of a list of people.
import ../../share/status { Status }
import ../../src/board { Person }

// Whether they're on the list for help.
pub fn is_urgent(person: Person) -> Bool { person.status is :needs_help or person.is_in_doubt }

pub view StatusBadge(person: Person) {
  <span class="badge {tone(person.status)}">{person.status.label}</span>
  if person.is_in_doubt { " " <span class="badge danger">"In doubt"</span> }
}

table tone(status: Status) -> Literal {
  :needs_help  => "danger"
  :missing     => "warning"
  :cannot_work => "primary"
  :can_work    => "success"
}

// Draws `row` for the first few, with a button for the rest. `verb` begins the button's label.
pub view ShortList(people: List<Person>, size: Int, verb: Str, row: view(Person)) {
  var shows_all = false

  <ul class="list">
    for i, person in people if @shows_all or i < size { row(person) }
  </ul>
  if people.size > size {
    <button class="ghost" on.click={@shows_all = not @shows_all}>
      if @shows_all { "{verb} fewer" } else { "{verb} all {people.size}" }
    </button>
  }
}
