// An address on the staff list says whose account answers for that person. These change who has it.
import calls { Edit, Seen }
import email { Email }
import server/scenarios { TestClient, anonymous, checkpoint }
import ./account { joined_by_code, mailed_code, signed_in }
import ./check_in
import ./drill { Drill }
import ./follow_up
import ./history
import ./main { play }
import ./people { id_of, invited }
import ./reset
import ./roll_calls { end_roll_call }
import ./staff { Details, details_for, record_for, SignIn }
import ./staff_import

with scenarios

// `mailbox` is what comes before @example.com, and none clears the address.
fn set_address(planner: TestClient, name: Str, mailbox: Str?) {
  record = record_for(planner, name)
  email = if mailbox is some(it) { Email.read("{it}@example.com") } else { none }
  changed = Details { ..record.details, email }
  _ = planner.send(Server.staff.update(record.id, Edit.of(record.details, changed)))
}

fn remove(planner: TestClient, name: Str) {
  planner.send(Server.staff.remove(Seen.of(record_for(planner, name))))
}

fn paste(planner: TestClient, rows: Str) -> staff_import.Summary {
  planner.send(Server.staff_import.paste("Name,Branch,Phone,Email\n{rows}"))
}

fn sign_in_of(planner: TestClient, name: Str) -> SignIn? {
  planner.send(Server.staff.list()).first_where(it => it.record.details.name == name)?.sign_in
}

fn is_signed_out(client: TestClient) -> Bool {
  _ = client.send(Server.account.me()) catch refusal { return refusal.kind is :signed_out }
  false
}

// ## Accounts that are left over
const eve_at_bos_address = "eve,Petone,021 555 0177,BO@example.com"

test "a leaver's account is closed when their address is given to someone else" {
  play(() => {
    drill = Drill.at_petone()
    planner = drill.planner
    remove(planner, "bo")
    eve = Details { ..details_for("bo", record_for(planner, "ann").details.branch_id), name: "eve" }
    match each("paste", "add", "edit") {
      "paste" => _ = paste(planner, eve_at_bos_address)
      "add" => _ = planner.send(Server.staff.add(eve))
      else => {
        _ = planner.send(Server.staff.add(Details { ..eve, email: none }))
        set_address(planner, "eve", "bo")
      }
    }

    expect is_signed_out(drill.bo) and sign_in_of(planner, "eve") == :not_joined
    expect anonymous().send(Server.account.sign_in("bo@example.com", "a-password")) fails _

    expect joined_by_code("bo", "eves-own-password").send(Server.check_in.listing())?.name == "eve"
    expect is_signed_out(drill.bo)
    expect anonymous().send(Server.account.sign_in("bo@example.com", "a-password")) fails _
    expect anonymous().send(Server.account.sign_in("bo@example.com", "eves-own-password")) succeeds
  })
}

test "a code or a link that a leaver was mailed can't be used for the new person" {
  play(() => {
    planner = Drill.at_petone().planner
    var since = checkpoint()
    anonymous().send(Server.account.join("bo@example.com", "a-password", none))
    code = mailed_code("bo", since)
    since = checkpoint()
    anonymous().send(Server.reset.send_link("bo@example.com"))
    link = mailed_code("bo", since)

    remove(planner, "bo")
    _ = paste(planner, eve_at_bos_address)
    expect anonymous().send(Server.reset.set_password(link, "a-password")) fails _
    expect anonymous().send(Server.account.join("bo@example.com", "a-password", code)) fails _
    expect sign_in_of(planner, "eve") == :not_joined
  })
}

test "a refused change closes no account, nor does a skipped row or an edit of anything else" {
  play(() => {
    drill = Drill.at_petone()
    planner = drill.planner
    remove(planner, "bo")
    expect paste(planner, "{eve_at_bos_address}\nflo,Petone,soon,") fails e
      and e.message.starts_with("Row 3:")
    expect planner.send(Server.staff.add(details_for("bo", "no such branch"))) fails _
    expect set_address(planner, "di", "ann") fails _

    set_address(planner, "cy", none)
    expect paste(planner, "cy,Petone,021 555 0100,bo@example.com").already_listed == 1
    expect paste(planner, "ann,Petone,021 555 0100,ann@example.com").already_listed == 1
    ann = record_for(planner, "ann")
    renamed = Details { ..ann.details, name: "Ann Lee", email: Email.read("ANN@example.com") }
    _ = planner.send(Server.staff.update(ann.id, Edit.of(ann.details, renamed)))

    expect drill.ann.send(Server.check_in.listing())?.name == "Ann Lee"
    for bo in [drill.bo, signed_in("bo")] { expect bo.send(Server.check_in.listing()) is none }
  })
}

test "a planner who lists themselves or another planner closes neither account" {
  play(() => {
    drill = Drill.at_petone()
    (planner, (pat, _)) = (drill.planner, invited("pat"))
    _ = paste(planner, "admin,Petone,021 555 0177,admin@example.com")
    set_address(planner, "cy", "pat")

    next = drill.start()
    next.answer(planner, :can_work)
    next.answer(pat, :can_work)
    expect next.person("admin").has_answered and next.person("cy").has_answered
  })
}

test "the account of a planner who was disabled or demoted is closed like any other" {
  play(() => {
    planner = Drill.at_petone().planner
    (pat, pat_id) = invited("pat")
    if each(true, false) {
      planner.send(Server.people.set_disabled(pat_id, true))
    } else {
      planner.send(Server.people.set_role(pat_id, :employee))
    }

    set_address(planner, "cy", "pat")
    expect is_signed_out(pat)
    expect planner.send(Server.people.set_disabled(pat_id, false)) fails _
    expect joined_by_code("pat", "cys-own-password").send(Server.account.me())
      == account.Me { name: "cy", is_planner: false }
  })
}

test "past roll calls keep the name of someone whose account was closed" {
  play(() => {
    drill = Drill.at_petone().start()
    planner = drill.planner
    drill.volunteer(drill.bo)
    drill.record(drill.bo, "cy", :can_work)
    end_roll_call(planner, drill.id)
    remove(planner, "bo")
    _ = paste(planner, eve_at_bos_address)

    expect planner.send(Server.history.one(drill.id)).board.people
        .map(it => "{it.name}:{it.source}")
      == ["ann:", "bo:Own answer", "cy:bo", "di:"]
    expect timeline(drill, "cy") == ["bo phoned: Safe, can come in"]
  })
}

fn timeline(drill: Drill, name: Str) -> List<Text> {
  drill.planner.send(Server.follow_up.file(drill.id, drill.id_of(name))).timeline.map(it => it.text)
}
