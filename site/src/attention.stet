// The two lists that a planner has to act on.
import icons { Icon }
import widgets/relative_time { RelativeTime }
import ../../src/board { Person }
import ./person_parts { ShortList, is_urgent }

// Those who are still waiting come first, and among them whoever has waited longest.
pub view NeedingHelp(people: List<Person>, on.open: Text) {
  live urgent = people.filter(is_urgent)
    .sorted_by(person => (person.is_help_coming, person.waiting_since else Moment.epoch()))

  if not @urgent.is_empty() {
    <section>
      <h2>"Who needs help"</h2>
      <ul class="urgent-list">
        for person in @urgent {
          <UrgentCard person={person} on.open={on.open(person.id)}/>
        }
      </ul>
    </section>
  }
}

view UrgentCard(person: Person, on.open) {
  <li>
    <button
      class="plain urgent is-needs_help"
      class.is-handled={person.is_help_coming}
      aria-label="Help {person.name}"
      on.click={on.open()}
    >
      <span class="row">
        <strong>{person.name}</strong>
        if person.is_help_coming {
          <span class="badge end">"Help on its way"</span>
        } else if person.is_in_doubt {
          <span class="badge warning end">"Check on them"</span>
        } else {
          <span class="badge danger end">"Waiting"</span>
        }
      </span>
      <small class="muted">
        "{person.branch} · "
        if person.is_in_doubt {
          "Said safe, then reported as needing help"
        } else if person.heard_at is some(at) {
          if person.has_answered { "Asked " } else { "Reported by {person.source} " }
          <RelativeTime at={at} is_past={true}/>
        }
        if person.waiting_since is some(at) and at != person.heard_at {
          " · first raised " <RelativeTime at={at} is_past={true}/>
        }
      </small>
      for i, note in person.help_notes key i { <span class="written">{note}</span> }
    </button>
  </li>
}

// Those whom the callers couldn't reach come first, since the rest will get a caller in time.
pub view PlannersCalls(people: List<Person>, on.open: Text) {
  live to_phone = people
    .filter(person => person.status is :missing and person.caller_id is none)
    .sorted_by(person => (person.tried_at is none, person.tried_at else Moment.epoch()))

  <section>
    <hgroup>
      <h2>"Yours to phone ({@to_phone.size})"</h2>
      <p>"No caller could reach these people, or has room for them."</p>
    </hgroup>
    if @to_phone.is_empty() { <p class="empty">"No calls are left to you."</p> }
    <ShortList people={@to_phone} size={8} verb="Show">
      view row(person) {
        <li class="planners-call">
          <div>
            <strong>{person.name}</strong>
            <small>
              "{person.branch} · "
              if person.tried_at is some(at) {
                "{person.tries.with_noun("try", "tries")}, last "
                <RelativeTime at={at} is_past={true}/>
              } else {
                "Not tried yet"
              }
            </small>
          </div>
          <button aria-label="Call {person.name}" on.click={on.open(person.id)}>
            <Icon name={icons.phone}/>"Call"
          </button>
        </li>
      }
    </ShortList>
  </section>
}
