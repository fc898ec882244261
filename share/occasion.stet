// Why a roll call is being held.
pub table Occasion | title: Str {
  earthquake       | "Earthquake roll call"
  drill            | "Drill"
}
