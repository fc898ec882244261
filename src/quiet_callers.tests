import test_tabs { css }
import server/scenarios { kill, start, wait }
import ./drill { Drill, calls_of }
import ./main { play }
import ./people { id_of }
import ./calling

with scenarios

test "a caller who is quiet for 15 minutes loses their calls, even across a restart"
    with test_tabs {
  play(() => {
    drill = Drill()
    drill.volunteer(drill.ann)
    wait(10m)
    drill.volunteer(drill.bo)
    kill()
    start([])
    wait(4m)
    expect calls_of(drill.ann) == ["di", "ed"]
    wait(2m)
    expect calls_of(drill.ann).is_empty() and calls_of(drill.bo) == ["cy", "di", "ed"]

    tab = drill.ann.open_tab("/check-in")
    expect tab.is_visible("Your calls were passed on, in case you'd lost touch.")
    tab.click("I can make calls")
    expect tab.texts(css(".to-phone strong")) == ["cy"]
  })
}

test "a caller who is working through their list keeps the rest of it" {
  play(() => {
    drill = Drill()
    drill.volunteer(drill.ann)
    wait(10m)
    drill.ann.send(Server.calling.open(drill.id, drill.id_of("bo")))
    wait(10m)
    drill.record(drill.ann, "bo", :can_work)
    wait(10m)
    expect calls_of(drill.ann) == ["cy", "di", "ed"]
  })
}

test "a caller whose account is disabled loses their calls at once" {
  play(() => {
    drill = Drill()
    drill.volunteer(drill.ann)
    drill.volunteer(drill.bo)
    drill.planner.send(Server.people.set_disabled(id_of(drill.planner, "ann"), true))
    expect calls_of(drill.bo) == ["cy", "di", "ed"]
  })
}
