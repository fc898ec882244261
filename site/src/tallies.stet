// The counts of a roll call, in all and for each branch that it covers.
import ../../share/status { Status }
import ../../src/board { Board, BranchTally, Person }
import ../../src/tally { Tally }
import ./person_parts { ShortList, StatusBadge }

pub view Covered(board: Board) {
  names = board.branches.map(branch => branch.name)

  <p class="covered">"Covered: {board.roll_call.coverage.describe(names)}"</p>
}

pub view Totals(board: Board) {
  total = board.total
  open_count = board.branches.count(branch => branch.readiness is :can_open)

  <div class="card stack">
    <dl class="totals">
      <Total status={:needs_help} count={total.needs_help}/>
      <Total status={:missing} count={total.missing}/>
      <Total status={:cannot_work} count={total.cannot_work}/>
      <Total status={:can_work} count={total.can_work}/>
    </dl>
    <Bar tally={total} scale={total.size}/>
    <p class="row muted progress">
      <span>"{total.size - total.missing} of {total.size} accounted for"</span>
      <span class="end">
        "{open_count} of {board.branches.size.with_noun("branch", "branches")} can open"
      </span>
    </p>
  </div>
}

view Total(status: Status, count: Int) {
  <div class="is-{status.name}"><dt>{status.label}</dt><dd>"{count}"</dd></div>
}

// The whole width stands for `scale` people, and a mark shows where the green has to reach.
view Bar(tally: Tally, scale: Int, needed: Int? = none) {
  <div class="bar" aria-hidden="true">
    <span class="is-can_work" style.width="{percent(tally.can_work, scale)}%"></span>
    <span class="is-missing" style.width="{percent(tally.missing, scale)}%"></span>
    <span class="is-cannot_work" style.width="{percent(tally.cannot_work, scale)}%"></span>
    <span class="is-needs_help" style.width="{percent(tally.needs_help, scale)}%"></span>
    if needed is some(count) { <i style.inset-inline-start="{percent(count, scale)}%"></i> }
  </div>
}

fn percent(count: Int, whole: Int) -> F64 { 100.0 * F64(count) / F64(max(whole, 1)) }

// `actions` is drawn at the foot of each covered branch's card.
pub view Branches(board: Board, actions: view(BranchTally)) {
  <section>
    <h2>"Branches"</h2>
    <ul class="branches">
      for branch in board.branches { <BranchCard branch={branch}>actions(branch)</BranchCard> }
      if board.from_other_branches.size > 0 {
        <OtherBranchesCard tally={board.from_other_branches} people={board.people}/>
      }
    </ul>
  </section>
}

view BranchCard(branch: BranchTally, children: view()) {
  tally = branch.tally

  <li class="card branch">
    <div class="row">
      <h3>{branch.name}</h3>
      match branch.readiness {
        :can_open => <span class="badge success end">"Can open"</span>
        :waiting => <span class="badge warning end">
          "Needs {branch.needed - tally.can_work} more"
        </span>
        :cannot_open => <span class="badge danger end">"Can't open"</span>
      }
    </div>
    <p>
      <strong>"{tally.can_work}"</strong>
      " can come in"
      if tally.in_doubt > 0 { " ({tally.in_doubt} in doubt)" }
      ", {branch.needed} needed"
    </p>
    <Bar tally={tally} scale={max(tally.size, branch.needed)} needed={branch.needed}/>
    <small class="muted">{caveats(tally)}</small>
    if branch.rests_on_doubt {
      <p class="alert warning">"Short without those in doubt. Check on them before opening."</p>
    }
    children()
  </li>
}

// It has no verdict, since these people open no covered branch. The most urgent are named first.
view OtherBranchesCard(tally: Tally, people: List<Person>) {
  live others = people.filter(it => it.is_from_other_branch).sorted_by(it => Int(it.status))

  <li class="card branch other-branches">
    <h3>"From other branches"</h3>
    <p>
      <strong>"{tally.size}"</strong> if tally.size == 1 { " person" } else { " people" }
    </p>
    <Bar tally={tally} scale={tally.size}/>
    <small class="muted">{caveats(tally)}</small>
    <ShortList people={@others} size={5} verb="Name">
      view row(person) {
        <li>
          <div><span class="other-name">{person.name}</span><small>{person.branch}</small></div>
          <StatusBadge person={person}/>
        </li>
      }
    </ShortList>
  </li>
}

fn caveats(tally: Tally) -> Text {
  if tally.size == 0 { return "Nobody is listed here" }
  var parts = List<Text>()
  if tally.needs_help > 0 {
    parts.push(tally.needs_help.with_noun("needs help", "need help"))
  }

  if tally.missing > 0 { parts.push("{tally.missing} missing") }
  if tally.cannot_work > 0 { parts.push("{tally.cannot_work} can't come in") }
  if tally.secondhand > 0 { parts.push("{tally.secondhand} counted secondhand") }
  if parts.is_empty() { "Everyone has answered" } else { parts.join(" · ") }
}
