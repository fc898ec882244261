// A roll call, open or past. The changes to it that several mutations share are in roll/.
part of state

pub type Note = Text where it.char_count() <= 500, "Keep it to 500 characters."

pub data RollCall {
  id: Text,
  occasion: Occasion,
  message: Note,
  started_at: Moment,
  started_by: Text,
  coverage: Coverage = :whole_bank,
}

// Everyone on the staff list may see all of that.
pub RollCall is Json

// It has its own copy of the branches and the names, since the staff list goes on changing.
pub data PastRollCall {
  roll_call: RollCall,
  ended_at: Moment,
  branches: Map<Text, Branch>,
  roll: Map<Text, Entry>,
}

pub fn State.is_open(self, roll_call_id: Str) -> Bool {
  @roll_call is some(open) and open.id == roll_call_id
}

// Each mutation says which roll call it's for, so that a late answer to a drill can't land in the
// real thing.
pub fn State.check_is_open(self, roll_call_id: Str) {
  claim succeeds == (@roll_call is some(open) and open.id == roll_call_id)

  if @roll_call?.id != roll_call_id {
    fail calls.invalid("That roll call has ended, so this wasn't saved.")
  }
}

pub fn State.entry_in(self, roll_call_id: Str, id: Str) -> Entry {
  @check_is_open(roll_call_id)
  @roll.get(id) else fail calls.not_found("That person isn't in this roll call.")
}

pub fn State.has_answered(self, id: Str) -> Bool {
  @roll.get(id) is some(entry) and entry.answer is not none
}
