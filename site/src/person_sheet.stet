// All that's known of one person, and what a planner can do about them.
import calls
import icons { Icon }
import locale
import widgets/dialog
import ../../src/board { Person }
import ../../src/follow_up { File }
import ./call_parts { OutcomeFields, PhoneLinks }
import ./person_parts { StatusBadge, is_urgent }

// `caller` is the name of whoever has to phone them, unless that's the planner.
pub view PersonSheet(roll_call_id: Text, person: Person, caller: Text? = none, on.close) {
  live file = Server.follow_up.file(roll_call_id, person.id)

  <dialog.Sheet
    side={:right}
    class="person-sheet"
    aria-label="About {person.name}"
    on.close={on.close()}
  >
    <div class="stack">
      <div class="row">
        <hgroup><h2>{person.name}</h2><p>{person.branch}</p></hgroup>
        <button class="ghost icon end" aria-label="Close" on.click={on.close()}>
          <Icon name={icons.x}/>
        </button>
      </div>
      <p><StatusBadge person={person}/></p>
      if @file is some(file) {
        if file.phones is some(phones) {
          <Advice person={person} caller={caller}/>
          <PhoneLinks phones={phones}/>
          <Timeline file={file}/>
          <Actions person={person} file={file}/>
        } else {
          <Timeline file={file}/>
        }
      }
    </div>
  </dialog.Sheet>
}

view Advice(person: Person, caller: Text?) {
  if person.status is :missing {
    <p class="muted">
      if caller is some(name) { "On {name}'s list to phone." } else { "On your list to phone." }
    </p>
  } else if person.is_in_doubt {
    <p class="alert warning">
      "They said that they were safe, but have since been reported as needing help. Phone them to check."
    </p>
  } else if person.has_answered {
    <p class="muted">
      "That's their own answer, so only they can change it. You can still add what you learn."
    </p>
  }
}

view Timeline(file: File) {
  lines = file.timeline
  left_out = file.case.line_count - lines.size

  if lines.is_empty() { <p class="muted">"Nothing has been heard."</p> }
  if left_out > 0 {
    <p class="alert warning">
      "{left_out.with_noun("earlier line isn't", "earlier lines aren't")} shown."
    </p>
  }
  <ol class="timeline">
    for i, line in lines key i {
      <li>
        <small class="muted">{locale.date_time(line.at)}</small>
        <span>{line.text}</span>
        if not line.note.is_blank() { <q class="written">{line.note}</q> }
      </li>
    }
  </ol>
}

view Actions(person: Person, file: File) {
  live decision = calls.deciding_on(file.case)

  <div class="row actions">
    if is_urgent(person) and not person.is_help_coming {
      <button on.click={await Server.follow_up.send_help(@decision.seen)}>
        <Icon name={icons.ambulance}/>"Say that help is on its way"
      </button>
    }
    if file.can_send_round {
      <button on.click={await Server.follow_up.send_round(@decision.seen)}>
        "Send round the callers again"
      </button>
    }
    if file.reporter is some(name) {
      <button on.click={await Server.follow_up.take_back(@decision.seen)}>
        "Take back {name}'s report"
      </button>
    }
    if person.is_caller {
      <button on.click={await Server.follow_up.take_off_calls(@decision.seen)}>
        "Take off calls"
      </button>
    }
  </div>

  // allow(unchecked-edit): its fields start blank, and each report is a new one.
  <form
    class="card"
    key={person.id}
    on.submit={
      await Server.follow_up.record(@decision.seen, form)
      form.reset()
    }
  >
    <OutcomeFields/>
    <button class="primary">"Record"</button>
  </form>
}
