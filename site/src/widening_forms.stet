// What a planner can do about the rest of the bank, in a roll call of only some branches.
import icons { Icon }
import widgets/combobox { Option }
import widgets/dialog
import widgets/toasts
import ../../share/spacing
import ../../src/board { Board }
import ../../src/branches
import ../../src/staff { ListedEmployee }
import ../../src/staff_mail
import ../../src/widening
import ./branch_picker { BranchPicker }
import ./layout { FormButtons }

pub view WideningButtons(board: Board) {
  var is_adding = false
  var is_bringing_in = false

  <div class="row">
    <button on.click={@is_adding = true}><Icon name={icons.landmark}/>"Add branches"</button>
    <button on.click={@is_bringing_in = true}>
      <Icon name={icons.user_plus}/>"Bring in a person"
    </button>
    <AskForCallers roll_call_id={board.roll_call.id}/>
  </div>
  if @is_adding {
    <AddBranches board={board} on.close={@is_adding = false}/>
  }
  if @is_bringing_in {
    <BringIn board={board} on.close={@is_bringing_in = false}/>
  }
}

view AddBranches(board: Board, on.close) {
  var ticked: List<Text> = []
  live listed = Server.branches.list()
  live choices = (@listed else []).filter(it => not board.roll_call.coverage.has(it.id))
  live chosen = @choices.filter(branch => @ticked.has(branch.id))
  live asked_count = @chosen.sum(branch => {
    branch.staff_count - board.people.count(person => person.branch == branch.details.name)
  })

  <dialog.Dialog aria-label="More branches" on.close={on.close()}>
    <form
      on.submit={
        await Server.widening.add_branches(board.roll_call.id, @chosen.map(branch => branch.id))
        on.close()
      }
    >
      <h2>"Add branches to this roll call"</h2>
      <BranchPicker choices={@choices} ticked={edit @ticked}/>
      <p role="status">
        <strong>"{@asked_count.with_noun("more person", "more people")} will be asked."</strong>
      </p>
      <small class="muted">"A branch can't be taken out again."</small>
      <FormButtons submit="Add them" on.cancel={on.close()}/>
    </form>
  </dialog.Dialog>
}

const max_offered = 50

view BringIn(board: Board, on.close) {
  var typed = ""
  live listed = Server.staff.list()
  live already_in = Set.of(board.people.map(person => person.id))
  live outside = (@listed else []).filter(it => not @already_in.has(it.record.id)).map(option_for)
  live found = @outside.filter(option => spacing.is_found(option.label, @typed))

  <dialog.Dialog aria-label="One more person" on.close={on.close()}>
    // allow(unchecked-edit): its field starts blank, and replaces nothing.
    <form
      on.submit={
        await Server.widening.bring_in(board.roll_call.id, form)
        on.close()
      }
    >
      <h2>"Bring someone into this roll call"</h2>
      <p class="muted">"They'll be missing until there's news of them, and will get the alarm."</p>
      <div>
        <combobox.SearchableSelect
          name="id"
          aria-label="Find a person"
          placeholder="Find a person"
          style.width="100%"
          required
          autofocus
          options={if @listed is none { none } else { @found[..min(@found.size, max_offered)] }}
          on.search={@typed = value}
        />
      </div>
      <FormButtons submit="Bring them in" on.cancel={on.close()}/>
    </form>
  </dialog.Dialog>
}

// The address or the number tells namesakes apart.
fn option_for(employee: ListedEmployee) -> Option {
  details = employee.record.details
  contact: Text = if details.email is some(address) { "{address}" } else { "{details.phone}" }
  Option { value: employee.record.id, label: "{details.name} · {employee.branch} · {contact}" }
}

view AskForCallers(roll_call_id: Text) {
  <button
    on.click={
      detail = "This emails everyone who has joined and isn't in the roll call. None of them will count as missing."
      if await dialog.confirm("Ask for callers?", detail, accept: "Email them") {
        count = await Server.staff_mail.ask_for_callers(roll_call_id)
        toasts.show("{count.with_noun("person", "people")} will get an email.")
      }
    }
  >
    <Icon name={icons.mail}/>"Ask for callers"
  </button>
}
