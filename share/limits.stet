// The numbers by which calls are shared out. The page quotes them.

// So that the first volunteer isn't handed the whole bank.
pub const max_calls_each = 5

// After this many callers have had no answer, the person is left to the planner.
pub const max_tries = 3

// A caller who has calls and does nothing for this long is taken to be out of reach.
pub const quiet_minutes = 15
