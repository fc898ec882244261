// An employee's screen. It's made for a phone and a shaking hand, so an answer takes one press.
import icons { Icon }
import widgets/relative_time { RelativeTime }
import ../../share/status { Condition }
import ../../src/check_in { Listing, Standing }
import ../../src/state { RollCall }
import ./call_list { CallList }
import ./layout { Shell }

view CheckInScreen() at "/check-in" in Shell {
  live listing = await Server.check_in.listing()
  live standing = await Server.check_in.standing()

  <title>"Check in"</title>
  <main class="flow narrow">
    if @standing is some(standing) {
      <CheckIn standing={standing} branch={@listing?.branch} key={standing.roll_call.id}/>
    } else if @listing is some(listing) {
      <AllQuiet listing={listing}/>
    } else {
      <h1>"You aren't on the staff list"</h1>
      <p>
        "To take part in roll calls, have a planner add you with the address that you sign in with."
      </p>
    }
  </main>
}

view AllQuiet(listing: Listing) {
  <div class="empty">
    <Icon name={icons.shield_check}/>
    <h1>"No roll call is open"</h1>
    <p>
      "When one starts, this page will ask whether you're safe. You'll get an email if it covers your branch."
    </p>
  </div>
  <div class="card stack">
    <h2>"How colleagues would reach you"</h2>
    <dl class="facts">
      <dt>"Branch"</dt><dd>{listing.branch}</dd>
      <dt>"Phone"</dt><dd>{listing.phones.main}</dd>
      if listing.phones.other is some(other) { <dt>"Other phone"</dt><dd>{other}</dd> }
    </dl>
    <small class="muted">"If that's out of date, tell your planner today."</small>
  </div>
}

view CheckIn(standing: Standing, branch: Text?) {
  var is_changing = false

  <Announcement roll_call={standing.roll_call}/>
  if not standing.is_in_roll_call and branch is some(name) {
    <p class="alert">
      "{name} isn't being asked, so you don't have to answer. Do answer if you need help, or would like to phone colleagues."
    </p>
  }
  if standing.answer is some(answer) and not @is_changing {
    <div class="answer is-{answer.name}">
      <ConditionIcon condition={answer}/>
      <h1>{own_words(answer)}</h1>
      <button aria-label="Change my answer" on.click={@is_changing = true}>"Change"</button>
    </div>
    if answer is :needs_help {
      <HelpNews is_coming={standing.is_help_coming}/>
    } else {
      <CallList roll_call_id={standing.roll_call.id} offer={standing.calling}/>
    }
  } else {
    <Question standing={standing} on.done={@is_changing = false}/>
  }

  // This stays while they change their answer, so that what they've typed isn't lost.
  if standing.answer is some(answer) {
    <Notes standing={standing} needs_help={answer is :needs_help}/>
  }
}

view Announcement(roll_call: RollCall) {
  <div class="announcement {roll_call.occasion.name}">
    <p class="row">
      <strong>{roll_call.occasion.title}</strong>
      <small class="end"><RelativeTime at={roll_call.started_at} is_past={true}/></small>
    </p>
    if roll_call.occasion is :drill { <p>"This is practice. Answer as you would on the day."</p> }
    if not roll_call.message.is_blank() { <p class="written">{roll_call.message}</p> }
  </div>
}

view Question(standing: Standing, on.done) {
  <h1>"Are you safe?"</h1>

  // They may have asked on another device since they pressed Change.
  if standing.answer == :needs_help {
    <p class="alert warning">"You've asked for help. Saying that you're safe takes that back."</p>
  }
  if standing.answer is none and standing.reported is some(reported) {
    <p class="muted">
      "A colleague has put you down as “{reported.status().label}”. Your own answer will replace that."
    </p>
  }
  <div class="stack">
    for condition in Condition.all {
      <button
        class="plain answer is-{condition.name}"
        on.click={
          await Server.check_in.answer(standing.roll_call.id, condition, standing.times_asked)
          await on.done()
        }
      >
        <ConditionIcon condition={condition}/>{own_words(condition)}
      </button>
    }
    if standing.answer is not none {
      <button class="ghost" on.click={on.done()}>"Keep my answer"</button>
    }
  </div>
}

table own_words(condition: Condition) -> Str {
  :can_work    => "I'm safe, and can come to work"
  :cannot_work => "I'm safe, but can't come in"
  :needs_help  => "I need help"
}

view ConditionIcon(condition: Condition) {
  match condition {
    :can_work => <Icon name={icons.circle_check}/>
    :cannot_work => <Icon name={icons.house}/>
    :needs_help => <Icon name={icons.siren}/>
  }
}

view HelpNews(is_coming: Bool) {
  <p role="status">
    <strong>
      if is_coming {
        "A planner says that help is on its way."
      } else {
        "You're on the planner's list for help."
      }
    </strong>
  </p>
  <p>
    "If anyone's life is in danger, phone the emergency services now. You won't be asked to make calls."
  </p>
}

view Notes(standing: Standing, needs_help: Bool) {
  <form
    class="card"
    on.submit={
      await Server.check_in.send_note(standing.roll_call.id, form)
      form.reset()
    }
  >
    <label>
      if needs_help {
        "Where are you, and what do you need?"
      } else {
        "Anything that the planner should know?"
      }
      <textarea name="note" required></textarea>
    </label>
    <button class.primary={needs_help}>"Send note"</button>
    for i, note in standing.notes key i {
      <p class="sent-note written">
        <small class="status success">"Sent"</small><span>{note}</span>
      </p>
    }
  </form>
}
