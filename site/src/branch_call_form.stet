// Records one call for a branch's people at once.
import icons { Icon }
import widgets/dialog
import widgets/toasts
import ../../src/board { Board, Person }
import ../../src/branch_call { Tick }
import ./call_parts { OutcomeFields }
import ./layout { FormButtons }
import ./person_parts { StatusBadge, is_urgent }

// Who was at a branch when its form opened. The planner's call was about them, whoever comes or
// goes.
pub data Roster { branch: Text, ids: Set<Text> }

pub fn Roster.new(board: Board, branch: Text) -> Roster {
  Roster { branch, ids: Set.of(board.people.filter(it => it.branch == branch).map(it => it.id)) }
}

pub view BranchCallForm(board: Board, roster: Roster, on.close) {
  live people = board.people.filter(person => roster.ids.has(person.id))

  // Saving would settle a colleague's call for help, so that takes a tick by hand.
  var ticks = ticks_for(@people.filter(person => not is_urgent(person)))
  live ticked = @people.filter(person => is_ticked(@ticks, person))
  live held_back = @people.filter(person => {
    not is_ticked(@ticks, person) and (is_urgent(person) or @ticks.has(person.id))
  })

  <dialog.Sheet
    side={:right}
    class="branch-call"
    aria-label="Several at {roster.branch}"
    on.close={on.close()}
  >
    // allow(unchecked-edit): its fields start blank, and each report is a new one.
    <form
      on.submit={
        count = await Server.branch_call.record(board.roll_call.id, ticks_for(@ticked), form)
        toasts.show("{count.with_noun("person was", "people were")} recorded.", kind: :success)
        on.close()
      }
    >
      <div class="row">
        <hgroup><h2>"Record for several"</h2><p>{roster.branch}</p></hgroup>
        <button type="button" class="ghost icon end" aria-label="Close" on.click={on.close()}>
          <Icon name={icons.x}/>
        </button>
      </div>
      <OutcomeFields outcomes={[:can_work, :cannot_work]} hint="Who rang, and where they are"/>
      <fieldset class="roster">
        <legend>"Untick anyone who wasn't there"</legend>
        if @people.is_empty() { <p class="empty">"Nobody is listed here."</p> }
        for person in @people {
          <PersonTick
            person={person}
            has_moved={person.branch != roster.branch}
            is_ticked={is_ticked(@ticks, person)}
            on.change={
              if value {
                @ticks[person.id] = tick_for(person)
              } else {
                _ = @ticks.swap_remove(person.id)
              }
            }
          />
        }
      </fieldset>
      <div class="saving">
        if not @held_back.is_empty() {
          <p class="alert warning" role="alert">
            "Not ticked, because of a call for help: {@held_back.map(it => it.name).join(", ")}"
          </p>
        }
        <FormButtons submit="Save for {@ticked.size} of {@people.size}" on.cancel={on.close()}/>
      </div>
    </form>
  </dialog.Sheet>
}

view PersonTick(person: Person, has_moved: Bool, is_ticked: Bool, on.change: Bool) {
  <label class="tick">
    <input
      type="checkbox"
      aria-label={person.name}
      checked={is_ticked}
      on.change={on.change(checked)}
    />
    <span class="about">
      <span class="row">
        <strong>{person.name}</strong><span class="end"><StatusBadge person={person}/></span>
      </span>
      if has_moved { <small>"Now at {person.branch}"</small> }
      if person.has_answered { <small>"Their own answer stands"</small> }
      for i, note in person.help_notes key i { <small class="written">{note}</small> }
    </span>
  </label>
}

fn tick_for(person: Person) -> Tick {
  Tick { was_urgent: is_urgent(person), calls_for_help: person.calls_for_help }
}

fn ticks_for(people: [Person]) -> Map<Text, Tick> { Map.of(people, it => (it.id, tick_for(it))) }

// A call for help undoes an earlier tick, even if it's then taken back, so that no tick comes back
// by itself.
fn is_ticked(ticks: Map<Text, Tick>, person: Person) -> Bool {
  ticks.get(person.id) is some(tick)
    and tick.calls_for_help == person.calls_for_help
    and (tick.was_urgent or not is_urgent(person))
}
