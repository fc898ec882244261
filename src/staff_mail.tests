import test_tabs
import server/scenarios { Checkpoint, checkpoint, set_peer, wait }
import ./account { joined, signed_in }
import ./drill { Drill }
import ./main { play }
import ./roll_calls { end_roll_call, start_drill }

with scenarios

// How many of our mails have gone to each of them. Ed has no address.
pub fn mail_counts(since: Checkpoint, names: [Str]) -> List<Int> {
  wait(10s)
  names.map(
    name => since.outgoing_calls("MAIL {name}@example.com")
      .count(it => it.body.contains("https://app.example/check-in"))
  )
}

test "everyone with an address is told of a roll call, even if they're added after it starts" {
  play(() => {
    since = checkpoint()
    _ = (Drill(), joined("flo"))
    expect mail_counts(since, ["ann", "bo", "cy", "di", "ed", "flo"]) == [1, 1, 1, 1, 0, 1]
    expect since.outgoing_calls("MAIL di@example.com")[0].body.starts_with("This is a drill.")
  })
}

test "the mail for an earthquake has the planner's message, and doesn't say that it's a drill" {
  play(() => {
    _ = joined("ann")
    since = checkpoint()
    _ = signed_in("admin").send(Server.roll_calls.start(:earthquake, "Stay home."))
    expect mail_counts(since, ["ann"]) == [1]
    expect since.outgoing_calls("MAIL ann@example.com")[0].body.starts_with("Stay home.")
  })
}

test "mail that couldn't be sent in the drill is dropped, and isn't sent in the earthquake" {
  play(() => {
    (planner, _) = (signed_in("admin"), joined("ann"))
    set_peer("smtp", :down)
    drill = start_drill(planner)
    wait(10s)
    end_roll_call(planner, drill)
    _ = planner.send(Server.roll_calls.start(:earthquake, "Stay home."))
    since = checkpoint()
    set_peer("smtp", :ok)
    wait(15m)
    expect mail_counts(since, ["ann"]) == [1]
    expect since.outgoing_calls("MAIL ann@example.com")[0].body.starts_with("Stay home.")
  })
}

test "however the relay fails or refuses, the alarm is sent once it takes mail again" {
  play(() => {
    (planner, _) = (signed_in("admin"), joined("ann"))
    set_peer("smtp", each(:down, :drop, :status(451), :status(550), :status(552), :status(554)))
    _ = planner.send(Server.roll_calls.start(:earthquake, ""))
    wait(10s)
    since = checkpoint()
    set_peer("smtp", :ok)
    wait(15m)
    expect mail_counts(since, ["ann"]) == [1]
  })
}

test "a planner asks those who haven't joined to do so" with test_tabs {
  play(() => {
    drill = Drill()
    end_roll_call(drill.planner, drill.id)
    wait(10s)
    (tab, since) = (drill.planner.open_tab("/board"), checkpoint())
    tab.click("Email those who haven't joined")
    expect tab.is_visible("1 person will get an email.")
    expect mail_counts(since, ["ann", "di", "ed"]) == [0, 1, 0]
  })
}

test "a planner is warned if the server can't send mail" with test_tabs {
  settings: [Str] = [
    "ADMIN_EMAIL=admin@example.com", "ADMIN_PASSWORD=a-password", "MAIL_FROM=app@example.com",
  ]
  scenarios.run(main.main, settings: settings, () => {
    expect signed_in("admin").open_tab("/board").screen().contains("This server can't send email")
  })
}
