// The planner's list of branches.
import calls
import editing { Draft }
import icons { Icon }
import extra/data_table
import widgets/dialog
import ../../src/branches { Details, ListedBranch }
import ./layout { Field, FormButtons, Shell }

view BranchesScreen() at "/branches" in Shell {
  live listed = await Server.branches.list()
  live columns = [
    data_table.column("details.name", "Branch", cell_class: "fact"),
    data_table.column("details.needed", "Needed to open", cell_class: "fact"),
    data_table.column("staff_count", "On the staff list", cell_class: "fact"),
    data_table.column("cover", "Cover", has_data: false),
    data_table.actions_column("Actions", width: 96),
  ]
  live table = data_table.table(@listed, branch => branch.id, @columns)
  var is_adding = false
  var editing_id: Text? = none

  <title>"Branches"</title>
  <main class="flow">
    <header>
      <hgroup>
        <h1>"Branches"</h1>
        <p>"A branch can open once enough of its people are safe and able to come in."</p>
      </hgroup>
      <button class="primary" on.click={@is_adding = true}>
        <Icon name={icons.plus}/>"Add a branch"
      </button>
    </header>
    if @listed.is_empty() {
      <div class="empty">
        <Icon name={icons.landmark}/>
        <h2>"No branches yet"</h2>
        <p>"Add each one, with how many people it needs to open."</p>
      </div>
    } else {
      <data_table.Table table={@table} label="Branches">
        view cell(branch, field) {
          match field {
            "cover" => <Cover spare={branch.staff_count - branch.details.needed}/>
            "actions" => <BranchButtons branch={branch} on.edit={@editing_id = branch.id}/>
            else => "{@table.cell_text(branch, field)}"
          }
        }
      </data_table.Table>
      <data_table.Footer table={@table}/>
    }
  </main>
  if @is_adding { <NewBranch on.close={@is_adding = false}/> }
  if @listed.first_where(it => it.id == @editing_id) is some(branch) {
    <BranchEditor branch={branch} on.close={@editing_id = none}/>
  }
}

// How many people a branch could do without.
view Cover(spare: Int) {
  if spare < 0 {
    <span class="status danger">"{-spare} too few listed"</span>
  } else if spare == 0 {
    <span class="status warning">"Needs everyone"</span>
  } else {
    <span class="status success">"{spare} to spare"</span>
  }
}

view BranchButtons(branch: ListedBranch, on.edit) {
  live name = branch.details.name
  live decision = calls.deciding_on(branch)

  <button class="ghost icon" aria-label="Edit {@name}" on.click={on.edit()}>
    <Icon name={icons.pencil}/>
  </button>
  <button
    class="ghost icon"
    aria-label="Delete {@name}"
    on.click={
      if await dialog.confirm("Delete {@name}?", accept: "Delete", is_destructive: true) {
        await Server.branches.delete(@decision.seen)
      }
    }
  >
    <Icon name={icons.trash}/>
  </button>
}

view NewBranch(on.close) {
  var draft = Draft<Details>.blank()

  <dialog.Dialog aria-label="New branch" on.close={on.close()}>
    <form
      edits={edit @draft}
      key={1}
      on.submit={
        _ = await Server.branches.add(form)
        on.close()
      }
    >
      <h2>"New branch"</h2>
      <BranchFields branch={edit @draft}/>
      <FormButtons submit="Add" on.cancel={on.close()}/>
    </form>
  </dialog.Dialog>
}

view BranchEditor(branch: ListedBranch, on.close) {
  var draft = Draft.of(branch.details)

  <dialog.Dialog aria-label="Edit branch" on.close={on.close()}>
    <form
      edits={edit @draft}
      key={branch.id}
      on.submit={
        await Server.branches.update(branch.id, form)
        on.close()
      }
    >
      <h2>"Edit branch"</h2>
      <BranchFields branch={edit @draft}/>
      <FormButtons submit="Save" on.cancel={on.close()}/>
    </form>
  </dialog.Dialog>
}

view BranchFields(edit branch: Draft<Details>) {
  <Field label="Name" value={edit @branch.name} required autofocus/>
  <Field label="People needed to open" inputmode="numeric" value={edit @branch.needed} required/>
}
