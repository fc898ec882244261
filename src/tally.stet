// Counts a roll call, and decides which branches can open.
import ./entry { Entry }

// `secondhand` is how many of `can_work` rest on someone else's word, and `in_doubt` how many of
// them said so themselves and have since been reported as needing help.
pub data Tally {
  size: Int,
  can_work: Int,
  cannot_work: Int,
  needs_help: Int,
  missing: Int,
  secondhand: Int,
  in_doubt: Int,
}

pub fn Tally.new(entries: [Entry]) -> Tally {
  // Everyone is counted exactly once.
  claim result.can_work + result.cannot_work + result.needs_help + result.missing == entries.size
  claim result.in_doubt == entries.count(it => it.can_come_in() and it.has_help_report())

  Tally {
    size: entries.size,
    can_work: entries.count(entry => entry.status() is :can_work),
    cannot_work: entries.count(entry => entry.status() is :cannot_work),
    needs_help: entries.count(entry => entry.status() is :needs_help),
    missing: entries.count(entry => entry.status() is :missing),
    secondhand: entries.count(entry => entry.status() is :can_work and entry.answer is none),
    in_doubt: entries.count(entry => entry.status() is :can_work and entry.is_in_doubt()),
  }
}

// A branch is `waiting` if it could still open, should enough of its missing people turn up.
pub type Readiness = can_open | waiting | cannot_open

pub fn readiness(entries: [Entry], needed: Int) -> Readiness {
  claim (result is :can_open) == (entries.count(entry => entry.status() is :can_work) >= needed)

  // No branch opens on the strength of someone who needs help, or whom nobody has heard from.
  claim if result is :can_open {
    needed
      <= entries.size
        - entries.count(entry => entry.status() is :needs_help)
        - entries.count(entry => entry.status() is :missing)
  }

  Tally { can_work, missing, .. } = Tally(entries)
  if can_work >= needed { return :can_open }
  if can_work + missing >= needed { :waiting } else { :cannot_open }
}
