// The board between roll calls: how ready the bank is, and the buttons that start one.
import icons { Icon }
import widgets/dialog
import widgets/toasts
import ../../share/coverage { Coverage }
import ../../share/occasion { Occasion }
import ../../src/branches
import ../../src/roll_calls { Preparations }
import ../../src/staff_mail
import ../../src/state { Note }
import ./branch_picker { BranchPicker }
import ./layout { FormButtons }

pub view Standby(ready: Preparations) {
  var starting: Occasion? = none

  <header>
    <hgroup>
      <h1>"No roll call is open"</h1>
      <p>
        "Start one for the whole bank or a few branches, and their staff are asked whether they're safe."
      </p>
    </hgroup>
  </header>
  if ready.staff_count == 0 {
    <div class="empty">
      <Icon name={icons.users}/>
      <h2>"Begin with your staff list"</h2>
      <p>"List each branch and its people. Then run a drill, before you need the real thing."</p>
      <a class="button primary" href="/staff">"List your staff"</a>
    </div>
  } else {
    <div class="columns">
      <button
        class="plain starter earthquake"
        aria-label="Start an earthquake roll call"
        on.click={@starting = :earthquake}
      >
        <Icon name={icons.activity}/>
        <strong>"Start an earthquake roll call"</strong>
        <span>"Find out who is safe, who needs help and which branches can open."</span>
      </button>
      <button class="plain starter drill" aria-label="Start a drill" on.click={@starting = :drill}>
        <Icon name={icons.clipboard_check}/>
        <strong>"Start a drill"</strong>
        <span>"It works the same way, and is clearly marked as practice."</span>
      </button>
    </div>
    <section>
      <h2>"How ready you are"</h2>
      <dl class="stats">
        <div><dt>"Branches"</dt><dd>"{ready.branch_count}"</dd></div>
        <div><dt>"People listed"</dt><dd>"{ready.staff_count}"</dd></div>
        <div><dt>"Have an account"</dt><dd>"{ready.joined_count}"</dd></div>
        <div>
          <dt>"Would have to be phoned"</dt><dd>"{ready.staff_count - ready.joined_count}"</dd>
        </div>
      </dl>
      if ready.joined_count < ready.staff_count { <AskToJoin/> }
    </section>
  }
  if @starting is some(occasion) {
    <StartDialog occasion={occasion} staff_count={ready.staff_count} on.close={@starting = none}/>
  }
}

view AskToJoin() {
  <div class="row">
    <button
      on.click={
        count = await Server.staff_mail.ask_to_join()
        toasts.show("{count.with_noun("person", "people")} will get an email.")
      }
    >
      <Icon name={icons.mail}/>"Email those who haven't joined"
    </button>
    <span class="muted">
      "Only people with an account can answer for themselves, or make calls."
    </span>
  </div>
}

view StartDialog(occasion: Occasion, staff_count: Int, on.close) {
  var is_whole_bank = true
  var ticked: List<Text> = []
  live listed = Server.branches.list()
  live choices = @listed else []
  live chosen = @choices.filter(branch => @ticked.has(branch.id))
  live coverage: Coverage = if @is_whole_bank {
    :whole_bank
  } else {
    :ticked(@chosen.map(it => it.id))
  }

  live asked_count = if @is_whole_bank { staff_count } else { @chosen.sum(it => it.staff_count) }

  fn start(message: Note) {
    _ = await Server.roll_calls.start(occasion, message, @coverage)
  }

  <dialog.Dialog aria-label="Start a roll call" on.close={on.close()}>
    // allow(unchecked-edit): it starts a new roll call, and shows nothing that's saved.
    <form on.submit={await start(form)}>
      <h2>{occasion.title}</h2>
      <fieldset class="row">
        <legend>"Who is asked"</legend>
        <label>
          <input
            type="radio"
            name="who"
            checked={@is_whole_bank}
            on.change={@is_whole_bank = true}
          />
          "The whole bank"
        </label>
        <label>
          <input
            type="radio"
            name="who"
            checked={not @is_whole_bank}
            on.change={@is_whole_bank = false}
          />
          "Some branches"
        </label>
      </fieldset>
      if not @is_whole_bank { <BranchPicker choices={@choices} ticked={edit @ticked}/> }
      <p role="status">
        <strong>"{@asked_count.with_noun("person", "people")} will be asked."</strong>
      </p>
      <div>
        <label>
          "Message to everyone (optional)"
          <textarea
            name="message"
            placeholder="Stay out of the branches until they've been inspected."
          ></textarea>
        </label>
      </div>
      <FormButtons submit="Start now" on.cancel={on.close()}/>
    </form>
  </dialog.Dialog>
}
