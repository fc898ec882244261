import test_tabs
import server/scenarios { checkpoint, set_peer, wait }
import ./main { play }
import ./people
import ./roll_calls
import ./scenes/accounts { id_of, joined, mail_counts, signed_in }
import ./scenes/banks { bank_of_seven, drill_of_five, drill_of_petone }
import ./scenes/drill { Drill, end_roll_call, start_drill }

with scenarios

test "everyone with an address is told of a roll call, even if they're added after it starts" {
  play(() => {
    since = checkpoint()
    _ = (drill_of_five(), joined("flo"))
    expect mail_counts(since, ["ann", "bo", "cy", "fay", "gus", "flo"]) == [1, 1, 1, 1, 0, 1]
    expect since.outgoing_calls("MAIL fay@example.com")[0].body.starts_with("This is a drill.")
  })
}

test "the mail for an earthquake has the planner's message, and doesn't say that it's a drill" {
  play(() => {
    _ = joined("ann")
    since = checkpoint()
    _ = signed_in("admin").send(Server.roll_calls.start(:earthquake, "Stay home."))
    expect mail_counts(since, ["ann"]) == [1]
    expect since.outgoing_calls("MAIL ann@example.com")[0].body.starts_with("Stay home.")
  })
}

test "mail that couldn't be sent in the drill is dropped, and isn't sent in the earthquake" {
  play(() => {
    (planner, _) = (signed_in("admin"), joined("ann"))
    set_peer("smtp", :down)
    drill = start_drill(planner)
    wait(10s)
    end_roll_call(planner, drill)
    _ = planner.send(Server.roll_calls.start(:earthquake, "Stay home."))
    since = checkpoint()
    set_peer("smtp", :ok)
    wait(15m)
    expect mail_counts(since, ["ann"]) == [1]
    expect since.outgoing_calls("MAIL ann@example.com")[0].body.starts_with("Stay home.")
  })
}

test "however the relay fails or refuses, the alarm is sent once it takes mail again" {
  play(() => {
    (planner, _) = (signed_in("admin"), joined("ann"))
    set_peer("smtp", each(:down, :drop, :status(451), :status(550), :status(552), :status(554)))
    _ = planner.send(Server.roll_calls.start(:earthquake, ""))
    wait(10s)
    since = checkpoint()
    set_peer("smtp", :ok)
    wait(15m)
    expect mail_counts(since, ["ann"]) == [1]
  })
}

test "a planner asks those who haven't joined to do so" with test_tabs {
  play(() => {
    drill = drill_of_five()
    end_roll_call(drill.planner, drill.id)
    wait(10s)
    (tab, since) = (drill.planner.open_tab("/board"), checkpoint())
    tab.click("Email those who haven't joined")
    expect tab.is_visible("1 person will get an email.")
    expect mail_counts(since, ["ann", "fay", "gus"]) == [0, 1, 0]
  })
}

test "a planner is warned if the server can't send mail" with test_tabs {
  settings: [Str] = [
    "ADMIN_EMAIL=admin@example.com", "ADMIN_PASSWORD=a-password", "MAIL_FROM=app@example.com",
  ]
  scenarios.run(main.main, settings: settings, () => {
    expect signed_in("admin").open_tab("/board").screen().contains("This server can't send email")
  })
}

// ## Asking for callers

test "asking for callers mails those who have joined and aren't in it, and brings nobody in" {
  play(() => {
    drill = drill_of_petone()
    drill.answer(drill.ida, :can_work)
    board = drill.board()
    for employee in [drill.ann, drill.ida, drill.jay] {
      expect employee.send(Server.staff_mail.ask_for_callers(drill.id)) fails e
        and e.kind is :forbidden
    }

    expect drill.mailed() == "ann bo cy"
    expect drill.ask_for_callers() == 2 and drill.mailed() == "ann bo cy fay jay"
    expect drill.board() == board and board.total.size == 4
    expect drill.since.outgoing_calls("MAIL jay@example.com")[0].body
      .starts_with("This is a drill.\n\nYour branch isn't being asked, but we need callers")
  })
}

test "a disabled account isn't asked to make calls, and an earthquake isn't called a drill" {
  play(() => {
    drill = bank_of_seven()
    planner = drill.planner
    planner.send(Server.people.set_disabled(id_of(planner, "fay"), true))
    id = planner.send(Server.roll_calls.start(:earthquake, "", :ticked([drill.petone])))
    expect planner.send(Server.staff_mail.ask_for_callers(id)) == 2
    expect drill.mailed() == "ann bo cy ida jay"
    expect drill.since.outgoing_calls("MAIL jay@example.com")[0].body.starts_with("Your branch")
  })
}

test "a request for callers outlasts the relay, and goes once to those who are still outside" {
  play(() => {
    drill = drill_of_petone()
    wait(10s)
    set_peer("smtp", each(:down, :status(550)))
    for _ in 0..2 { _ = drill.ask_for_callers() }
    drill.answer(drill.ida, :can_work)
    drill.bring_in("fay")
    wait(10s)
    later = Drill { ..drill, since: checkpoint() }
    set_peer("smtp", :ok)
    wait(15m)
    expect later.mailed() == "fay jay"
    expect later.since.outgoing_calls("MAIL fay@example.com")[0].body
      .contains("whether you're safe")
  })
}

test "a request for callers is dropped at the end, and can't be made for an earlier roll call" {
  play(() => {
    drill = drill_of_petone()
    wait(10s)
    set_peer("smtp", :down)
    _ = drill.ask_for_callers()
    wait(10s)
    end_roll_call(drill.planner, drill.id)
    next = Drill { ..drill.start(:ticked([drill.petone])), since: checkpoint() }
    set_peer("smtp", :ok)
    expect drill.ask_for_callers() fails e and e.message.contains("has ended")
    wait(15m)
    expect next.mailed() == "ann bo cy"
  })
}
