// The dialogs that add people to the staff list, and edit them.
import editing { Draft }
import widgets/dialog
import widgets/toasts
import ../../src/branches { ListedBranch }
import ../../src/staff { Details, Record }
import ../../src/staff_import { Summary }
import ./layout { Field, FormButtons }

pub view NewEmployee(choices: List<ListedBranch>, on.close) {
  var draft = Draft<Details>.blank()

  <dialog.Dialog aria-label="New person" on.close={on.close()}>
    <form
      edits={edit @draft}
      key={1}
      on.submit={
        _ = await Server.staff.add(form)
        on.close()
      }
    >
      <h2>"New person"</h2>
      <EmployeeFields person={edit @draft} choices={choices}/>
      <FormButtons submit="Add" on.cancel={on.close()}/>
    </form>
  </dialog.Dialog>
}

pub view EmployeeEditor(record: Record, choices: List<ListedBranch>, on.close) {
  var draft = Draft.of(record.details)

  <dialog.Dialog aria-label="Edit person" on.close={on.close()}>
    <form
      edits={edit @draft}
      key={record.id}
      on.submit={
        await Server.staff.update(record.id, form)
        on.close()
      }
    >
      <h2>"Edit person"</h2>
      <EmployeeFields person={edit @draft} choices={choices}/>
      <FormButtons submit="Save" on.cancel={on.close()}/>
    </form>
  </dialog.Dialog>
}

view EmployeeFields(edit person: Draft<Details>, choices: List<ListedBranch>) {
  <Field label="Full name" value={edit @person.name} required autofocus autocomplete="off"/>
  <div>
    <label>
      "Works at"
      <select value={edit @person.branch_id} required>
        <option value="">"Choose a branch"</option>
        for branch in choices { <option value={branch.id}>{branch.details.name}</option> }
      </select>
    </label>
  </div>
  <Field label="Phone number" type="tel" value={edit @person.phone} required autocomplete="off"/>
  <Field
    label="Another number to try (optional)"
    type="tel"
    value={edit @person.other_phone}
    autocomplete="off"
  />
  <Field
    label="Email address (optional)"
    type="email"
    value={edit @person.email}
    autocomplete="off"
  />
  <small class="muted">
    "They sign in with this address. Without one, they can only be phoned."
  </small>
}

const example_rows = """
  Name,Branch,Needed to open,Phone,Email
  Ann Lee,Petone,4,+64 21 555 0134,ann@example.com
  Bo Tan,Petone,,+64 21 555 0178,
  """

pub view PasteDialog(on.close) {
  <dialog.Dialog aria-label="Paste staff" style.width="42rem" on.close={on.close()}>
    <form
      data-never-store=""
      on.submit={
        summary = await Server.staff_import.paste(form)
        toasts.show(describe(summary), kind: :success)
        on.close()
      }
    >
      <h2>"Add people from a spreadsheet"</h2>
      <p class="muted">
        "Copy the rows with their headings: "
        <b>"Name"</b> ", "
        <b>"Branch"</b>
        " and "
        <b>"Phone"</b>
        ", and if you have them, " <b>"Email"</b> " and " <b>"Other phone"</b>
        ". For a new branch, put a number under " <b>"Needed to open"</b> " in its first row."
      </p>
      <div>
        <textarea
          name="rows"
          class="pasted"
          aria-label="Rows"
          placeholder={example_rows}
          required
          autofocus
        ></textarea>
      </div>
      <small class="muted">"People who are already on the list are left as they are."</small>
      <FormButtons submit="Add them" on.cancel={on.close()}/>
    </form>
  </dialog.Dialog>
}

fn describe(summary: Summary) -> Text {
  added: Text = "Added {summary.added.with_noun("person", "people")}."
  if summary.already_listed == 0 { return added }
  "{added} {summary.already_listed.with_noun("was", "were")} already listed."
}
