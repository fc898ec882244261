// The part of the check-in screen where someone who is safe volunteers, and makes their calls.
import avatar { Avatar }
import icons { Icon }
import widgets/dialog
import widgets/toasts
import ../../share/limits { max_calls_each }
import ../../share/phone { Phones }
import ../../src/calling { Earlier, ToPhone }
import ../../src/check_in
import ../../src/entry { Calling }
import ./call_parts { OutcomeFields, PhoneLinks }
import ./layout { FormButtons }

// This is a copy, so that the dialog stays open if the call moves on while they're on the phone.
data OpenCall { id: Text, name: Text, phones: Phones? }

pub view CallList(roll_call_id: Text, offer: Calling) {
  live list = Server.calling.list()
  live to_phone = @list?.to_phone else []
  live earlier = @list?.earlier else []
  var open_call: OpenCall? = none

  fn begin(person: ToPhone) {
    @open_call = OpenCall { id: person.id, name: person.name, phones: person.phones }

    // This isn't awaited, since phones may work when the internet doesn't.
    Server.calling.open(roll_call_id, person.id)
  }

  if offer is :yes {
    <div class="card stack">
      <div class="row">
        <h2>"Your calls"</h2>
        <button
          class="ghost small end"
          on.click={await Server.check_in.set_can_call(roll_call_id, false)}
        >
          "Stop making calls"
        </button>
      </div>
      if not @to_phone.is_empty() {
        <title>"{@to_phone.size.with_noun("call", "calls")} to make"</title>
        <ul class="list">
          for person in @to_phone { <ToPhoneRow person={person} on.call={begin(person)}/> }
        </ul>
      } else if @list is not none {
        <p class="muted">
          "There's nobody for you to phone right now. Keep this page open, since more may come."
        </p>
      }
    </div>
  } else {
    <Volunteer roll_call_id={roll_call_id} offer={offer}/>
  }
  if not @earlier.is_empty() {
    <details>
      <summary>"Earlier calls ({@earlier.size})"</summary>
      <ul class="list">
        for person in @earlier {
          <EarlierRow
            roll_call_id={roll_call_id}
            person={person}
            on.update={@open_call = OpenCall { id: person.id, name: person.name, phones: none }}
          />
        }
      </ul>
    </details>
  }
  if @open_call is some(call) {
    has_moved = call.phones is not none and not @to_phone.any(it => it.id == call.id)
    <CallDialog
      roll_call_id={roll_call_id}
      call={call}
      has_moved={has_moved}
      on.close={@open_call = none}
    />
  }
}

view Volunteer(roll_call_id: Text, offer: Calling) {
  <div class="card stack">
    <h2>"Can you phone some colleagues?"</h2>
    if offer is :taken_off {
      <p class="alert warning">"Your calls were passed on, in case you'd lost touch."</p>
    }
    <p class="muted">
      "You'll get up to {max_calls_each} people at a time who haven't answered yet. You can stop whenever you need to."
    </p>
    <button class="primary" on.click={await Server.check_in.set_can_call(roll_call_id, true)}>
      <Icon name={icons.phone}/>"I can make calls"
    </button>
  </div>
}

view ToPhoneRow(person: ToPhone, on.call) {
  <li class="to-phone">
    <Avatar name={person.name}/>
    <div>
      <strong>{person.name}</strong>
      <small>
        {person.branch}
        if person.tries > 0 {
          " · {person.tries.with_noun("colleague", "colleagues")} got no answer"
        }
      </small>
    </div>
    <button class="primary" aria-label="Call {person.name}" on.click={on.call()}>
      <Icon name={icons.phone}/>"Call"
    </button>
  </li>
}

view EarlierRow(roll_call_id: Text, person: Earlier, on.update) {
  <li class="earlier">
    <div><strong>{person.name}</strong><small>{summary(person)}</small></div>
    if person.reported is not none {
      <button
        class="ghost small"
        aria-label="Take back my report on {person.name}"
        on.click={await Server.calling.take_back(roll_call_id, person.id)}
      >
        "Take back"
      </button>
    }
    <button class="small" aria-label="Update {person.name}" on.click={on.update()}>"Update"</button>
  </li>
}

fn summary(person: Earlier) -> Text {
  if person.reported is some(condition) {
    caveat = if person.has_answered { ". Their own answer stands." } else { "" }
    return "You said: {condition.status().label}{caveat}"
  }

  if person.has_answered { return "Answered for themselves" }
  if person.was_tried { "No answer, so it was passed on" } else { "Passed to someone else" }
}

view CallDialog(roll_call_id: Text, call: OpenCall, has_moved: Bool, on.close) {
  <dialog.AlertDialog aria-label="Your call to {call.name}" on.close={on.close()}>
    // allow(unchecked-edit): its fields start blank, and each report is a new one.
    <form
      key={call.id}
      on.submit={
        await Server.calling.record(roll_call_id, call.id, form)
        toasts.show("Thank you. The planner has your news of {call.name}.", kind: :success)
        on.close()
      }
    >
      <h2>{call.name}</h2>
      if has_moved and Server.calling.record.pending.is_empty() {
        <p class="alert">
          "This call is no longer on your list. If you've learned something, you can still record it."
        </p>
      } else if call.phones is some(phones) {
        <PhoneLinks phones={phones}/>
      }
      <OutcomeFields/>
      <FormButtons submit="Record" on.cancel={on.close()}/>
    </form>
  </dialog.AlertDialog>
}
