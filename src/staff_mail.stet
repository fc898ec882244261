// The mail that tells staff of a roll call, that asks the rest to make calls, and that asks them
// all to join beforehand. Each job holds an employee's id, and the rest is looked up as it's sent.
import logging
import smtp
import server/backend { After, Staff, Tx }
import server/jobs
import server/mail
import ./account_mail
import ./mail_settings { Mailer }
import ./state { database, RollCall, State }

data Alerts {}
Alerts is jobs.Queue { name = "alerts" }

// These have their own queue, so that a later alarm doesn't wait behind thousands of them.
data Appeals {}
Appeals is jobs.Queue { name = "appeals" }

data Welcomes {}
Welcomes is jobs.Queue { name = "welcomes" }

// A mailing's jobs share one owner, so that they can be canceled together.
const everyone = "staff"

pub fn alert(edit tx: Tx, id: Str) { Alerts {}.add(edit tx, everyone, id) }

pub fn cancel_roll_call_mail(edit tx: Tx) {
  Alerts {}.remove_for(edit tx, everyone)
  Appeals {}.remove_for(edit tx, everyone)
}

export query is_set_up(_: Staff) -> Bool {
  account_mail.check_can_send() catch _ { return false }
  true
}

// Mails everyone who could have an account and doesn't, and returns how many that is.
export mutation ask_to_join(_: Staff) -> After<Mailing, Int> {
  account_mail.check_can_send()
  After(Mailing {})
}

data Mailing {}

Mailing is backend.Change {
  fn save(self, _: Staff, edit db: State, edit tx: Tx) -> Int {
    Welcomes {}.remove_for(edit tx, everyone)
    var count = 0
    for id, employee in db.staff.all().to_map() {
      if employee.email is none or db.has_account(employee) { continue }
      Welcomes {}.add(edit tx, everyone, id)
      count += 1
    }

    count
  }
}

// Mails everyone who has joined and isn't in the roll call, and returns how many that is.
export mutation ask_for_callers(_: Staff, roll_call_id: Text) -> After<Appeal, Int> {
  account_mail.check_can_send()
  After(Appeal { roll_call_id })
}

data Appeal { roll_call_id: Text }

Appeal is backend.Change {
  fn save(self, _: Staff, edit db: State, edit tx: Tx) -> Int {
    claim succeeds == (old db).is_open(@roll_call_id)
    claim identical(db, old db)  // It brings nobody in.

    db.check_is_open(@roll_call_id)
    Appeals {}.remove_for(edit tx, everyone)
    var count = 0
    for id, employee in db.staff.all().to_map() {
      if db.roll.has(id) or not db.has_joined(tx.members, employee) { continue }
      Appeals {}.add(edit tx, everyone, id)
      count += 1
    }

    count
  }
}

data Letter { subject: Text, text: Text }

// These three send what's queued, until the server stops.
pub fn send_alerts() {
  (mailer, site_url) = account_mail.read_settings() catch e {
    logging.warn("staff won't be told of a roll call, since mail can't be sent: {e}")
    return
  }

  // A relay may word a sending limit or a full mailbox as a final refusal. So an alarm is tried
  // until its roll call ends.
  Alerts {}.run_calls(database, :one_peer, options: jobs.Options { give_up: :not_ever }, job => {
    roll_call = database.state().roll_call else return

    // A job that had begun can outlast its roll call, and the next may be for other branches.
    if not database.state().roll.has(job.value) { return }
    send(mailer, job.value, alert_letter(roll_call, "{site_url}/check-in"))
  })
}

pub fn send_appeals() {
  (mailer, site_url) = account_mail.read_settings() catch _ { return }
  Appeals {}.run_calls(database, :one_peer, options: jobs.Options { give_up: :not_ever }, job => {
    roll_call = database.state().roll_call else return

    // If they've come in since, it would be wrong to tell them that they needn't answer.
    if database.state().roll.has(job.value) { return }
    send(mailer, job.value, appeal_letter(roll_call, "{site_url}/check-in"))
  })
}

pub fn send_welcomes() {
  (mailer, site_url) = account_mail.read_settings() catch _ { return }
  Welcomes {}.run_calls(database, :one_peer, job => {
    send(mailer, job.value, welcome_letter("{site_url}/check-in"))
  })
}

const how_to_join = "choose “Create an account”, and use this email address.\n"

fn alert_letter(roll_call: RollCall, link: Href) -> Letter {
  Letter {
    subject: "{roll_call.occasion.title}: are you safe?",
    text: "{opening(roll_call)}Please tell us whether you're safe:\n{link}\n\nIf you've never signed in, {how_to_join}",
  }
}

fn appeal_letter(roll_call: RollCall, link: Href) -> Letter {
  Letter {
    subject: "{roll_call.occasion.title}: can you phone colleagues?",
    text: "{opening(roll_call)}Your branch isn't being asked, but we need callers to reach colleagues at other branches. If you can help, say that you're safe, and then choose “I can make calls”:\n{link}\n",
  }
}

fn opening(roll_call: RollCall) -> Text {
  var text = ""
  if roll_call.occasion is :drill { text.add("This is a drill.\n\n") }
  if not roll_call.message.is_blank() { text.add("{roll_call.message}\n\n") }
  text
}

fn welcome_letter(link: Href) -> Letter {
  Letter {
    subject: "Get ready for the staff roll call",
    text: "After an earthquake, this is where you'll tell us that you're safe:\n{link}\n\nTo be ready, open it today, {how_to_join}",
  }
}

// If this fails, it's called again later.
fn send(mailer: Mailer, id: Str, letter: Letter) {
  listed = database.state().staff.get(id)?.email else return
  address = smtp.Address.parse_international("{listed}") else panic("every Email can be mailed")
  message = smtp.Mail {
    sender: smtp.Mailbox { name: "Calling Tree", address: mailer.sender },
    to: [smtp.Mailbox { name: "", address }],
    subject: letter.subject,
    text: letter.text,
  }

  with mail.Transport = mailer.relay { jobs.require_sent(mail.try_send("", message)) }
}
