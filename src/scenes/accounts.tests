// Joining and signing in. Everyone's address is their name at example.com.
import test_tabs { BrowserTab }
import server/scenarios {
  Checkpoint, Reply, TestClient, anonymous, as_user, becomes_true, checkpoint, last_as_reply, wait,
}
import ../account
import ../people
import ../reset
import ../staff
import ./staff_list { add_branch, details_for }

// The settings in `play` add a planner, who is `signed_in("admin")`.
pub fn signed_in(name: Str) -> TestClient {
  signing_in = Server.account.sign_in("{name}@example.com", "a-password")
  as_user(name).with_login(anonymous().post_call(signing_in))
}

// Puts someone on the staff list, in a branch of their own, and has them join.
pub fn joined(name: Str) -> TestClient {
  joined_at(name, add_branch(signed_in("admin"), "Branch of {name}", 1))
}

pub fn joined_at(name: Str, branch_id: Str) -> TestClient {
  _ = signed_in("admin").send(Server.staff.add(details_for(name, branch_id)))
  joined_by_code(name)
}

// Has someone join whose address is already on the list.
pub fn joined_by_code(name: Str, password: Str = "a-password") -> TestClient {
  since = checkpoint()
  _ = post_join(name, none, password)
  as_user(name).with_login(post_join(name, mailed_code(name, since), password))
}

pub fn post_join(name: Str, code: Text?, password: Str = "a-password") -> Reply {
  anonymous().post_call(Server.account.join("{name}@example.com", password, code))
}

// Returns a planner whom the first one has invited, and their account's id.
pub fn invited(name: Str) -> (TestClient, Text) {
  (admin, since) = (signed_in("admin"), checkpoint())
  admin.send(Server.people.invite(name, "{name}@example.com"))
  anonymous().send(Server.reset.set_password(mailed_code(name, since), "a-password"))
  (signed_in(name), id_of(admin, name))
}

pub fn id_of(staff: TestClient, name: Str) -> Text {
  everyone = staff.send(Server.people.list())
  copy (everyone.first_where(it => it.email == "{name}@example.com") else panic("not listed")).id
}

// Returns the code in the newest mail to them, which starts with that or with a link that ends in
// it.
pub fn mailed_code(name: Str, since: Checkpoint) -> Text {
  expect becomes_true(20s, () => not account_mail_to(name, since).is_empty())
  line = copy last_as_reply(account_mail_to(name, since)).body.lines()[0]
  Text(line.cut('#').1 else line)
}

// This leaves out the mail about roll calls.
fn account_mail_to(name: Str, since: Checkpoint) -> List<scenarios.OutgoingCall> {
  since.outgoing_calls("MAIL {name.lower_ascii()}@example.com")
    .filter(it => not it.body.contains("/check-in"))
}

pub fn sign_in_by_form(tab: BrowserTab, name: Str, password: Str) {
  tab.type("Email", "{name}@example.com")
  tab.type("Password", password)
  tab.click("Sign in")
}

// How many of the mails about roll calls have gone to each of them.
pub fn mail_counts(since: Checkpoint, names: [Str]) -> List<Int> {
  wait(10s)
  names.map(
    name => since.outgoing_calls("MAIL {name}@example.com")
      .count(it => it.body.contains("https://app.example/check-in"))
  )
}
