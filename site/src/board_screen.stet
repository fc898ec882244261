// The planner's view of the roll call that's open.
import calls
import widgets/dialog
import widgets/relative_time { RelativeTime }
import widgets/tabs
import ../../src/board { Board }
import ../../src/check_in
import ../../src/roll_calls { LooseEnds }
import ../../src/staff_mail
import ./attention { NeedingHelp, PlannersCalls }
import ./branch_call_form { BranchCallForm, Roster }
import ./calling_tree { CallingTree }
import ./everyone_table { EveryoneTable }
import ./layout { Shell }
import ./person_sheet { PersonSheet }
import ./standby { Standby }
import ./tallies { Branches, Covered, Totals }
import ./widening_forms { WideningButtons }

view BoardScreen() at "/board" in Shell {
  live current = await Server.board.current()
  live preparations = await Server.roll_calls.preparations()
  live has_mail = await Server.staff_mail.is_set_up()
  live own = await Server.check_in.standing()

  <title>"Board"</title>
  <main class="flow">
    if not @has_mail {
      <p class="alert warning">
        "This server can't send email, so staff can't join, and won't be told of a roll call. Ask whoever runs it to set that up."
      </p>
    }
    if @own is some(own) and own.is_in_roll_call and own.answer is none {
      <p class="alert"><a href="/check-in">"You haven't answered for yourself yet."</a></p>
    }
    if @current is some(current) {
      <LiveBoard board={current} key={current.roll_call.id}/>
    } else {
      <Standby ready={@preparations}/>
    }
  </main>
}

table Pane | label: Str {
  overview | "Overview"
  everyone | "Everyone"
}

view LiveBoard(board: Board) {
  live roll_call = board.roll_call
  var pane = Pane.overview
  var open_id: Text? = none
  var roster: Roster? = none

  <header>
    <hgroup>
      <h1>{@roll_call.occasion.title}</h1>
      <p>
        "Started by {@roll_call.started_by}, "
        <RelativeTime at={@roll_call.started_at} is_past={true}/>
      </p>
      <Covered board={board}/>
      if not @roll_call.message.is_blank() { <p><q class="written">{@roll_call.message}</q></p> }
    </hgroup>
    <EndButton loose_ends={board.loose_ends} missing={board.total.missing}/>
  </header>
  <Totals board={board}/>
  if @roll_call.coverage is :ticked(_) { <WideningButtons board={board}/> }
  <tabs.Tabs
    id="panes"
    aria-label="Views"
    items={Pane.all}
    selected={@pane}
    on.select={@pane = value}
  >
    view label(choice) { {choice.label} }
  </tabs.Tabs>
  <tabs.Panel id="panes" class="board-pane">
    match @pane {
      :overview => {
        <NeedingHelp people={board.people} on.open={@open_id = value}/>
        <Branches board={board}>
          view actions(branch) {
            <button
              aria-label="Record for several at {branch.name}"
              on.click={@roster = Roster(board, branch.name)}
            >
              "Record for several"
            </button>
          }
        </Branches>
        <div class="columns">
          <PlannersCalls people={board.people} on.open={@open_id = value}/>
          <CallingTree people={board.people} on.open={@open_id = value}/>
        </div>
      }
      :everyone => <EveryoneTable people={board.people} on.open={@open_id = value}/>
    }
  </tabs.Panel>
  if board.people.first_where(it => it.id == @open_id) is some(person) {
    caller = board.people.first_where(it => it.id == person.caller_id)?.name
    <PersonSheet
      roll_call_id={@roll_call.id}
      person={person}
      caller={caller}
      on.close={@open_id = none}
    />
  }
  if @roster is some(roster) {
    <BranchCallForm board={board} roster={roster} on.close={@roster = none}/>
  }
}

view EndButton(loose_ends: LooseEnds, missing: Int) {
  live decision = calls.deciding_on(loose_ends)

  <button
    on.click={
      // The board goes on changing while the question is open, and the question doesn't.
      told_missing = missing
      if await dialog.confirm(
        "End the roll call?",
        warning(told_missing, urgent: loose_ends.urgent_ids.size),
        accept: "End it",
        is_destructive: true,
      ) {
        await Server.roll_calls.end(@decision.seen, told_missing)
      }
    }
  >
    "End roll call"
  </button>
}

fn warning(missing: Int, urgent: Int) -> Text {
  var text = ""
  if missing > 0 {
    text.add("{missing.with_noun("person is", "people are")} still missing. ")
  }

  if urgent > 0 {
    text.add("{urgent.with_noun("person", "people")} may still need help. ")
  }

  "{text}Nobody will be able to answer or record calls, and it can't be reopened."
}
