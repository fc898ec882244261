// How a person is, in the words that the server and the page both use.

// What someone can say of themselves, or report of a colleague.
pub type Condition = can_work | cannot_work | needs_help

// Where someone stands in a roll call, with the most urgent first.
pub table Status | label: Str {
  needs_help     | "Needs help"
  missing        | "Missing"
  cannot_work    | "Safe, can't come in"
  can_work       | "Safe, can come in"
}

pub table Condition.status(self) -> Status {
  :can_work    => :can_work
  :cannot_work => :cannot_work
  :needs_help  => :needs_help
}

// How a phone call went.
pub table Outcome | label: Str            | condition: Condition? {
  can_work        | "Safe, can come in"   | some(:can_work)
  cannot_work     | "Safe, can't come in" | some(:cannot_work)
  needs_help      | "Needs help"          | some(:needs_help)
  no_answer       | "No answer"           | none
}

// What a planner can record for several people at once.
pub type SafeOutcome = Outcome
  where it is :can_work | :cannot_work, "Choose whether they can come in."
