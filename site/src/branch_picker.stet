// Ticks a few branches among many, by typing part of each name.
import icons { Icon }
import widgets/combobox
import ../../share/spacing
import ../../src/branches { ListedBranch }

pub view BranchPicker(choices: List<ListedBranch>, edit ticked: List<Text>) {
  var typed = ""
  live found = choices.filter(branch => spacing.is_found(branch.details.name, @typed))
  live chosen = choices.filter(branch => @ticked.has(branch.id))

  fn toggle(branch_id: Text) {
    if @ticked.has(branch_id) {
      @ticked.retain(id => id != branch_id)
    } else {
      @ticked.push(branch_id)
    }

    // A search stays while it has more to tick, and then makes way for the next name.
    if @found.all(branch => @ticked.has(branch.id)) { @typed = "" }
  }

  // With no match, Enter would go on to the form, and send a choice that isn't finished.
  <div class="branch-picker" on.keydown.enter={event.prevent_default()}>
    <combobox.Combobox
      aria-label="Find a branch"
      placeholder="Find a branch"
      mode={:always_open}
      popup_label="Branches"
      text={@typed}
      options={@found}
      checked={@chosen}
      on.input={@typed = value}
      on.pick={toggle(value.id)}
    >
      view row(branch) {
        <Icon name={if @ticked.has(branch.id) { icons.square_check } else { icons.square }}/>
        <span class="choice-name">{branch.details.name}</span>
        <small class="muted end">{branch.staff_count.with_noun("person", "people")}</small>
      }
    </combobox.Combobox>
    if not @chosen.is_empty() {
      <p class="ticked">"Ticked: {@chosen.map(branch => branch.details.name).join(", ")}"</p>
    }
  </div>
}
