// An address on the staff list says whose account answers for that person. These change who has it.
import calls { CallError }
import email { Email }
import test_tabs { css }
import server/scenarios { TestClient, anonymous, checkpoint, wait }
import ./account
import ./board
import ./check_in
import ./history
import ./main { play }
import ./people
import ./reset
import ./roles { Role }
import ./staff { Details, SignIn }
import ./state { Name }
import ./scenes/accounts { id_of, invited, joined_by_code, mailed_code, signed_in }
import ./scenes/banks { bank_of_four }
import ./scenes/drill { end_roll_call }
import ./scenes/staff_list {
  add_person, details_for, edit_person, paste_rows, record_for, remove_person, set_address,
}

with scenarios

fn sign_in_of(planner: TestClient, name: Str) -> SignIn? {
  planner.send(Server.staff.list()).first_where(it => it.record.details.name == name)?.sign_in
}

fn is_signed_out(client: TestClient) -> Bool {
  _ = client.send(Server.account.me()) catch refusal { return refusal.kind is :signed_out }
  false
}

// ## Accounts that are left over
const eve_at_bos_address = "eve|Petone||021 555 0177|BO@example.com"

test "a leaver's account is closed when their address is given to someone else" {
  play(() => {
    drill = bank_of_four()
    planner = drill.planner
    remove_person(planner, "bo")
    eve = Details { ..details_for("bo", drill.petone), name: "eve" }
    match each("paste", "add", "edit") {
      "paste" => _ = paste_rows(planner, [eve_at_bos_address])
      "add" => _ = planner.send(Server.staff.add(eve))
      else => {
        _ = planner.send(Server.staff.add(Details { ..eve, email: none }))
        set_address(planner, "eve", "bo")
      }
    }

    expect is_signed_out(drill.bo) and sign_in_of(planner, "eve") == :not_joined
    expect anonymous().send(Server.account.sign_in("bo@example.com", "a-password")) fails _

    expect joined_by_code("bo", "eves-own-password").send(Server.check_in.listing())?.name == "eve"
    expect is_signed_out(drill.bo)
    expect anonymous().send(Server.account.sign_in("bo@example.com", "a-password")) fails _
    expect anonymous().send(Server.account.sign_in("bo@example.com", "eves-own-password")) succeeds
  })
}

test "a code or a link that a leaver was mailed can't be used for the new person" {
  play(() => {
    planner = bank_of_four().planner
    var since = checkpoint()
    anonymous().send(Server.account.join("bo@example.com", "a-password", none))
    code = mailed_code("bo", since)
    since = checkpoint()
    anonymous().send(Server.reset.send_link("bo@example.com"))
    link = mailed_code("bo", since)

    remove_person(planner, "bo")
    _ = paste_rows(planner, [eve_at_bos_address])
    expect anonymous().send(Server.reset.set_password(link, "a-password")) fails _
    expect anonymous().send(Server.account.join("bo@example.com", "a-password", code)) fails _
    expect sign_in_of(planner, "eve") == :not_joined
  })
}

test "a refused change closes no account, nor does a skipped row or an edit of anything else" {
  play(() => {
    drill = bank_of_four()
    planner = drill.planner
    remove_person(planner, "bo")
    expect paste_rows(planner, [eve_at_bos_address, "flo|Petone||soon|"]) fails e
      and e.message.starts_with("Row 3:")
    expect planner.send(Server.staff.add(details_for("bo", "no such branch"))) fails _
    expect set_address(planner, "di", "ann") fails _

    set_address(planner, "cy", none)
    expect paste_rows(planner, ["cy|Petone||021 555 0100|bo@example.com"]).already_listed == 1
    expect paste_rows(planner, ["ann|Petone||021 555 0100|ann@example.com"]).already_listed == 1
    edit_person(planner, "ann", ann => {
      ann.name = "Ann Lee"
      ann.email = Email.read("ANN@example.com")
    })

    expect drill.ann.send(Server.check_in.listing())?.name == "Ann Lee"
    for bo in [drill.bo, signed_in("bo")] { expect bo.send(Server.check_in.listing()) is none }
  })
}

test "a planner who lists themselves or another planner closes neither account" {
  play(() => {
    drill = bank_of_four()
    (planner, (pat, _)) = (drill.planner, invited("pat"))
    _ = paste_rows(planner, ["admin|Petone||021 555 0177|admin@example.com"])
    set_address(planner, "cy", "pat")

    next = drill.start()
    next.answer(planner, :can_work)
    next.answer(pat, :can_work)
    expect next.person("admin").has_answered and next.person("cy").has_answered
  })
}

test "the account of a planner who was disabled or demoted is closed like any other" {
  play(() => {
    planner = bank_of_four().planner
    (pat, pat_id) = invited("pat")
    if each(true, false) {
      planner.send(Server.people.set_disabled(pat_id, true))
    } else {
      planner.send(Server.people.set_role(pat_id, :employee))
    }

    set_address(planner, "cy", "pat")
    expect is_signed_out(pat)
    expect planner.send(Server.people.set_disabled(pat_id, false)) fails _
    expect joined_by_code("pat", "cys-own-password").send(Server.account.me())
      == account.Me { name: "cy", is_planner: false }
  })
}

test "past roll calls keep the name of someone whose account was closed" {
  play(() => {
    drill = bank_of_four().start()
    planner = drill.planner
    drill.volunteer(drill.bo)
    drill.record(drill.bo, "cy", :can_work)
    end_roll_call(planner, drill.id)
    remove_person(planner, "bo")
    _ = paste_rows(planner, [eve_at_bos_address])

    expect planner.send(Server.history.one(drill.id)).board.people
        .map(it => "{it.name}:{it.source}")
      == ["ann:", "bo:Own answer", "cy:bo", "di:"]
    expect drill.timeline_of("cy") == ["bo phoned: Safe, can come in"]
  })
}

// ## During a roll call
const has_account = "This address has an account. Change it once the roll call has ended."
const is_planners = "That's a planner's address. Give it to them once the roll call has ended."

test "a planner can't answer as someone who has joined, or keep them from answering" {
  play(() => {
    drill = bank_of_four().start()
    planner = drill.planner
    for mailbox in [some("new"), none, some("admin")] {
      expect set_address(planner, "bo", mailbox) fails e and e.message == has_account
    }

    expect set_address(planner, "cy", "ADMIN") fails e and e.message == is_planners
    edit_person(planner, "bo", bo => { bo.phone = "021 555 0199" })
    expect drill.bo.send(Server.check_in.listing())?.phones.main == "021 555 0199"

    drill.answer(drill.bo, :needs_help)
    expect drill.person("bo").status is :needs_help and drill.person("bo").source == "Own answer"
    expect drill.timeline_of("bo") == ["Answered for themselves: Needs help"]
    expect drill.timeline_of("cy").is_empty()
  })
}

test "an address stays while its account is disabled, or its invitation hasn't been withdrawn" {
  play(() => {
    planner = bank_of_four().start().planner
    planner.send(Server.people.set_disabled(id_of(planner, "bo"), true))
    planner.send(Server.people.invite("cy", "cy@example.com"))
    for name in ["bo", "cy"] {
      expect set_address(planner, name, "new") fails e and e.message == has_account
    }

    planner.send(Server.people.withdraw(id_of(planner, "cy")))
    set_address(planner, "cy", "new")
  })
}

test "any planner's address is refused, but a planner can still be added under their own" {
  play(() => {
    drill = bank_of_four().start()
    (planner, _) = (drill.planner, invited("pat"))
    planner.send(Server.people.invite("quinn", "quinn@example.com"))
    for mailbox in ["pat", "quinn"] {
      expect set_address(planner, "cy", mailbox) fails e and e.message == is_planners
    }

    add_person(planner, "admin", drill.petone)
    drill.answer(planner, :can_work)
    expect drill.person("admin").has_answered
  })
}

test "an address with no account is corrected, and the timeline says by whom" with test_tabs {
  play(() => {
    drill = bank_of_four().start()
    ((pat, _), since) = (invited("pat"), checkpoint())
    set_address(pat, "cy", "cyril")
    set_address(drill.planner, "di", none)
    wait(10s)
    expect since.outgoing_calls("MAIL cyril@example.com")[0].body.starts_with("This is a drill.")
    drill.answer(joined_by_code("cyril"), :needs_help)

    tab = drill.planner.open_tab("/board")
    tab.click("Help cy")
    expect tab.texts(css(".timeline span"))
      == ["pat changed their email address", "Answered for themselves: Needs help"]
    expect drill.timeline_of("di") == ["Planner changed their email address"]
  })
}

// ## Against a model
type Mailbox = ann | bo | eve

// Each of these is about whoever is listed under the mailbox, or else about its account.
type Action =
  | add
  | paste(has_wrong_row: Bool)
  | move_to(Mailbox?)
  | remove
  | join
  | set_disabled(Bool)
  | set_role(Role)

type Steps = List<(Mailbox, Action)> where it.size <= 16

test "whatever is done to the list, each sign-in stays with its own person" (
  is_in_drill: Bool,
  steps: Steps,
) {
  set_time_limit(10m)
  play(() => {
    drill = bank_of_four()
    var model = Model { planner: drill.planner }
    for (mailbox, client) in [(Mailbox.ann, drill.ann), (Mailbox.bo, drill.bo)] {
      model.names[mailbox] = mailbox.name
      model.logins[mailbox] = Login { client, owner: mailbox.name }
    }

    // Bo leaves first, so that even a short run has an account that's left over.
    model.take_step(:bo, :remove, new_name: "nobody")
    if is_in_drill { model.drill_id = drill.start().id }
    for i, (mailbox, action) in steps {
      model.take_step(mailbox, action, new_name: Name.of("new{i}") else panic("that's a name"))
      model.check_sign_ins()
    }

    model.check_answers()
  })
}

// `owner` is the name of whoever joined.
data Login {
  client: TestClient,
  owner: Text,
  is_planner: Bool = false,
  was_ever_planner: Bool = false,
  is_disabled: Bool = false,
}

type Model {
  planner: TestClient,
  names: Map<Mailbox, Text> = Map(),
  logins: Map<Mailbox, Login> = Map(),
  closed: List<TestClient> = [],
  drill_id: Text? = none,
}

fn Model.take_step(edit self, mailbox: Mailbox, action: Action, new_name: Name) {
  (listed, address) = (copy @names.get(mailbox), "{mailbox.name}@example.com")
  match action {
    :add | :paste(_) => {
      is_saved = is_accepted(() => if action is :paste(has_wrong_row) {
        last_row = if has_wrong_row { "flo" } else { "" }
        _ = paste_rows(@planner, ["{new_name}|Petone||555 0100|{address}", last_row])
      } else {
        details = details_for(new_name, record_for(@planner, "di").details.branch_id)
        _ = @planner.send(Server.staff.add(Details { ..details, email: Email.read(address) }))
      })

      expect is_saved == (listed is none and action != :paste(true))
      if is_saved { @give(mailbox, new_name) }
    }
    :move_to(target) => if listed is some(name) {
      is_saved = is_accepted(() => set_address(@planner, name, target?.name))
      if target == mailbox {
        expect is_saved
        return
      }

      is_taken = target is some(it) and @names.has(it)
      is_held = @logins.has(mailbox) or (target is some(it) and @is_planners(it))
      expect is_saved == not (is_taken or (@drill_id is not none and is_held))
      if not is_saved { return }
      _ = @names.swap_remove(mailbox)
      if target is some(other) { @give(other, name) }
    }
    :remove => if @drill_id is none and @names.swap_remove(mailbox) is some(name) {
      remove_person(@planner, name)
    }
    :join => if listed is some(owner) and not @logins.has(mailbox) {
      @logins[mailbox] = Login { client: joined_by_code(mailbox.name), owner }
    }
    :set_disabled(is_disabled) => if edit @logins.get(mailbox) is some(login) {
      @planner.send(Server.people.set_disabled(id_of(@planner, mailbox.name), is_disabled))
      if login.is_disabled and not is_disabled { login.client = signed_in(mailbox.name) }
      login.is_disabled = is_disabled
    }
    :set_role(role) => if edit @logins.get(mailbox) is some(login) {
      @planner.send(Server.people.set_role(id_of(@planner, mailbox.name), role))
      login.is_planner = role is :planner
      if login.is_planner { login.was_ever_planner = true }
    }
  }
}

fn Model.give(edit self, mailbox: Mailbox, name: Text) {
  @names[mailbox] = name
  if not @is_planners(mailbox) and @logins.swap_remove(mailbox) is some(login) {
    @closed.push(login.client)
  }
}

fn Model.is_planners(self, mailbox: Mailbox) -> Bool {
  @logins.get(mailbox) is some(login) and login.is_planner and not login.is_disabled
}

// Whoever has joined can still answer, and it's taken as their own.
fn Model.check_answers(self) {
  drill_id = @drill_id else return
  for mailbox, login in @logins {
    name = @names.get(mailbox) else continue
    if login.is_disabled { continue }
    login.client.send(Server.check_in.answer(drill_id, :needs_help))
    people = @planner.send(Server.board.current())?.people else []
    expect people.any(it => it.name == name and it.has_answered)
  }
}

fn Model.check_sign_ins(self) {
  for client in @closed { expect is_signed_out(client) }
  for mailbox, login in @logins {
    if login.is_disabled { continue }
    shown = login.client.send(Server.check_in.listing())?.name
    expect shown is none or shown == login.owner or login.was_ever_planner
    expect shown == @names.get(mailbox)
  }
}

fn is_accepted(change: fn() fails CallError) -> Bool {
  change() catch refusal {
    expect refusal.kind is :invalid
    return false
  }

  true
}
