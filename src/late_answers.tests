// Answers that the network holds up, so that they arrive in another order than they were pressed.
import test_tabs { BrowserTab, css }
import server/scenarios { TestClient, wait }
import ../share/status { Condition, Outcome }
import ./main { play }
import ./scenes/banks { bank_of_four, drill_of_eight }

with scenarios, test_tabs

const can_work = "I'm safe, and can come to work"
const cannot_work = "I'm safe, but can't come in"
const needs_help = "I need help"
const not_saved = "Your “safe” wasn't saved"

fn press_held(employee: TestClient, answer: Str, delay: Duration) -> BrowserTab {
  tab = employee.open_tab("/check-in")
  tab.set_network(:late_request(delay))
  tab.click(answer)
  tab
}

test "a “safe” that's overtaken by a call for help isn't saved, and pressing again works" {
  play(() => {
    drill = drill_of_eight()
    tab = press_held(drill.ann, each(can_work, cannot_work), 5s)
    wait(1s)
    drill.ann.open_tab("/check-in").click(needs_help)
    wait(1m)
    expect drill.person("ann").status is :needs_help
    expect drill.board().branches[1].tally.can_work == 0
    expect drill.timeline_of("ann") == ["Answered for themselves: Needs help"]
    expect tab.has_text(css("body"), not_saved) and tab.texts(css("h1")) == [needs_help]

    tab.click("Change my answer")
    tab.click(cannot_work)
    expect drill.person("ann").status is :cannot_work and tab.texts(css("h1")) == [cannot_work]
    expect not tab.has_text(css("body"), not_saved)
  })
}

test "a call for help outlasts a “safe” from a tab that was closed five minutes ago" {
  play(() => {
    drill = drill_of_eight()
    press_held(drill.ann, can_work, 5m).close()
    drill.ann.open_tab("/check-in", browser: "phone").click(needs_help)
    wait(6m)
    expect drill.person("ann").status is :needs_help
    expect drill.timeline_of("ann") == ["Answered for themselves: Needs help"]
  })
}

test "asking again stops a “safe” too, and the page that was changing the answer shows why" {
  play(() => {
    drill = drill_of_eight()
    drill.answer(drill.ann, each(:can_work, :needs_help))
    tab = drill.ann.open_tab("/check-in")
    tab.click("Change my answer")
    tab.set_network(:late_request(5s))
    tab.click(cannot_work)
    drill.answer(drill.ann, :needs_help)
    wait(1m)
    expect drill.person("ann").status is :needs_help and tab.has_text(css("body"), not_saved)
    expect tab.is_visible("You've asked for help. Saying that you're safe takes that back.")
    tab.click(cannot_work)
    expect drill.person("ann").status is :cannot_work
  })
}

test "a late call for help is saved, though they've since said that they're safe" {
  play(() => {
    drill = drill_of_eight()
    _ = press_held(drill.bo, needs_help, 5s)
    drill.bo.open_tab("/check-in").click(can_work)
    expect drill.person("bo").status is :can_work
    wait(1m)
    expect drill.person("bo").status is :needs_help
  })
}

test "a late “safe” is saved, though a planner has since recorded that they need help" {
  play(() => {
    drill = drill_of_eight()
    _ = press_held(drill.cy, can_work, 5s)
    drill.record_as_planner("cy", :needs_help)
    expect drill.person("cy").status is :needs_help
    wait(1m)
    expect drill.person("cy").status is :can_work and not drill.person("cy").is_in_doubt
  })
}

// ## Any answers, in any order
// A step is taken each minute, so no two answers arrive together.
table Hold | delay: Duration {
  not_held | 0s
  brief    | 30s
  long     | 100s
  longest  | 170s
}

type Step = press(Condition, Hold) | planner_phones(Outcome)
type Steps = List<Step> where 2 <= it.size <= 6

data Press { condition: Condition, at: Duration, arrives_at: Duration }

test "the last answer to arrive counts, unless it's a “safe” that a call for help overtook" (
  steps: Steps,
) {
  set_time_limit(10m)
  play(() => {
    drill = bank_of_four().start()
    var presses = List<Press>()
    for i, step in steps {
      match step {
        :press(condition, hold) => {
          press_and_close(drill.ann, "device{i}", condition, hold.delay)
          presses.push(Press { condition, at: 1m * i, arrives_at: 1m * i + hold.delay })
        }
        :planner_phones(outcome) => drill.record_as_planner("ann", outcome)
      }

      wait(1m)
    }

    wait(3m)
    saved = presses.filter(it => not is_overtaken(it, presses)).sorted_by(it => it.arrives_at)
    expect drill.timeline_of("ann").filter(line => line.starts_with("Answered"))
      == saved.map(it => "Answered for themselves: {it.condition.status().label}")
    if saved.last() is some(last) { expect drill.person("ann").status == last.condition.status() }

    // Nobody comes off the list for help by a "safe" that they pressed before they last asked.
    if presses.last()?.condition == :needs_help { expect drill.person("ann").status is :needs_help }
  })
}

fn press_and_close(employee: TestClient, device: Str, condition: Condition, delay: Duration) {
  tab = employee.open_tab("/check-in", browser: device)
  if tab.is_visible("Change my answer") { tab.click("Change my answer") }
  if delay > 0s { tab.set_network(:late_request(delay)) }
  tab.click(css("button.is-{condition.name}"))
  tab.close()
}

fn is_overtaken(press: Press, presses: [Press]) -> Bool {
  press.condition is not :needs_help
    and presses.any(
      it => it.condition is :needs_help and press.at < it.arrives_at < press.arrives_at
    )
}
