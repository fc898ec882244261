// Which branches a roll call asks. The whole bank takes in any that are added while it's open.
pub type Coverage = whole_bank | ticked(branch_ids: List<Text>)

pub fn Coverage.has(self, branch_id: Str) -> Bool {
  match self {
    :whole_bank => true
    :ticked(ids) => ids.has(branch_id)
  }
}

pub fn Coverage.add(edit self, branch_ids: [Text]) {
  claim every id: Text { @has(id) == ((old self).has(id) or branch_ids.has(id)) }

  if edit self is :ticked(ids) {
    for id in branch_ids {
      if not ids.has(id) { ids.push(id) }
    }
  }
}

// `names` are those of the branches that it has.
pub fn Coverage.describe(self, names: [Text]) -> Text {
  if self is :whole_bank { "The whole bank" } else { names.join(", ") }
}
