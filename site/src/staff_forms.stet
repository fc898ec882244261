// The dialogs that add someone to the staff list, and edit them.
import editing { Draft }
import widgets/dialog
import ../../src/branches { ListedBranch }
import ../../src/staff { Details, Record }
import ./layout { Field, FormButtons }

pub view NewEmployee(choices: List<ListedBranch>, on.close) {
  var draft = Draft<Details>.blank()

  <dialog.Dialog aria-label="New person" on.close={on.close()}>
    <form
      edits={edit @draft}
      key={1}
      on.submit={
        _ = await Server.staff.add(form)
        on.close()
      }
    >
      <h2>"New person"</h2>
      <EmployeeFields person={edit @draft} choices={choices}/>
      <FormButtons submit="Add" on.cancel={on.close()}/>
    </form>
  </dialog.Dialog>
}

pub view EmployeeEditor(record: Record, choices: List<ListedBranch>, on.close) {
  var draft = Draft.of(record.details)

  <dialog.Dialog aria-label="Edit person" on.close={on.close()}>
    <form
      edits={edit @draft}
      key={record.id}
      on.submit={
        await Server.staff.update(record.id, form)
        on.close()
      }
    >
      <h2>"Edit person"</h2>
      <EmployeeFields person={edit @draft} choices={choices}/>
      <FormButtons submit="Save" on.cancel={on.close()}/>
    </form>
  </dialog.Dialog>
}

view EmployeeFields(edit person: Draft<Details>, choices: List<ListedBranch>) {
  <Field label="Full name" value={edit @person.name} required autofocus autocomplete="off"/>
  <div>
    <label>
      "Works at"
      <select value={edit @person.branch_id} required>
        <option value="">"Choose a branch"</option>
        for branch in choices { <option value={branch.id}>{branch.details.name}</option> }
      </select>
    </label>
  </div>
  <Field label="Phone number" type="tel" value={edit @person.phone} required autocomplete="off"/>
  <Field
    label="Another number to try (optional)"
    type="tel"
    value={edit @person.other_phone}
    autocomplete="off"
  />
  <Field
    label="Email address (optional)"
    type="email"
    value={edit @person.email}
    autocomplete="off"
  />
  <small class="muted">
    "They sign in with this address. Without one, they can only be phoned."
  </small>
}
