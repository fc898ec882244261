// What people do in a drill, and what they then see. banks.tests has those to start from.
import calls { ExportCall, Seen }
import server/scenarios { Checkpoint, TestClient }
import ../../share/coverage { Coverage }
import ../../share/status { Condition, Outcome, SafeOutcome }
import ../board { Board, Person }
import ../branch_call { Tick }
import ../calling
import ../check_in { Standing }
import ../follow_up { Case }
import ../roll_calls { LooseEnds }
import ../staff_mail
import ../state { Note }
import ../widening
import ./accounts { mail_counts }
import ./staff_list { record_for }

pub data Drill {
  id: Text = "",  // the roll call's, once it has started
  planner: TestClient,
  since: Checkpoint,  // from when the staff had been listed

  // Each branch's id is blank if this bank doesn't have it.
  petone: Text,
  karori: Text,
  nelson: Text,

  // Each of these is a visitor if they haven't joined. `signed_in` gives anyone else who has.
  ann: TestClient,
  bo: TestClient,
  cy: TestClient,
  fay: TestClient,
  ida: TestClient,
  jay: TestClient,
}

// ## Starting, widening and ending

pub fn Drill.start(self, coverage: Coverage = :whole_bank) -> Drill {
  Drill { ..self, id: @planner.send(Server.roll_calls.start(:drill, "", coverage)) }
}

pub fn start_drill(planner: TestClient) -> Text {
  planner.send(Server.roll_calls.start(:drill, ""))
}

pub fn Drill.widen_to(self, branch_id: Text) {
  @planner.send(Server.widening.add_branches(@id, [branch_id]))
}

pub fn Drill.bring_in(self, name: Str) {
  @planner.send(Server.widening.bring_in(@id, @id_of(name)))
}

pub fn Drill.ask_for_callers(self) -> Int { @planner.send(Server.staff_mail.ask_for_callers(@id)) }

pub fn Drill.end_as_seen(self, look: Board) {
  @planner.send(Server.roll_calls.end(Seen.of(look.loose_ends), look.total.missing))
}

// As a planner who has seen no call for help, and doesn't mind if the whole bank is missing.
pub fn end_roll_call(planner: TestClient, roll_call_id: Str) {
  nothing = LooseEnds { roll_call_id, urgent_ids: [], calls_for_help: 0 }
  planner.send(Server.roll_calls.end(Seen.of(nothing), 3_000))
}

// ## What employees do and see

pub fn Drill.answer(self, employee: TestClient, condition: Condition) {
  employee.send(@answering(employee, condition))
}

// The call that their page would make, if it was up to date.
pub fn Drill.answering(self, employee: TestClient, condition: Condition) -> ExportCall<()> {
  Server.check_in.answer(@id, condition, standing_of(employee).times_asked)
}

pub fn Drill.volunteer(self, employee: TestClient) {
  @answer(employee, :can_work)
  employee.send(Server.check_in.set_can_call(@id, true))
}

pub fn Drill.record(self, caller: TestClient, name: Str, outcome: Outcome, note: Note = "") {
  caller.send(Server.calling.record(@id, @id_of(name), outcome, note))
}

pub fn standing_of(employee: TestClient) -> Standing {
  employee.send(Server.check_in.standing()) else panic("they're in a roll call")
}

pub fn calls_of(caller: TestClient) -> List<Text> {
  caller.send(Server.calling.list()).to_phone.map(person => person.name)
}

// ## What the planner records

pub fn Drill.record_as_planner(self, name: Str, outcome: Outcome) {
  @planner.send(Server.follow_up.record(@case_of(name), outcome, ""))
}

pub fn Drill.case_of(self, name: Str) -> Seen<Case> { seen_case(@planner, @id, @id_of(name)) }

pub fn seen_case(planner: TestClient, roll_call_id: Str, id: Str) -> Seen<Case> {
  Seen.of(planner.send(Server.follow_up.file(roll_call_id, id)).case)
}

// Ticks these people, as the board has them now.
pub fn Drill.ticks_for(self, names: Str) -> Map<Text, Tick> {
  people = @board().people.filter(person => names.words().list().has(person.name))
  Map.of(people, person => {
    was_urgent = person.status is :needs_help or person.is_in_doubt
    (person.id, Tick { was_urgent, calls_for_help: person.calls_for_help })
  })
}

pub fn Drill.save_ticks(self, ticks: Map<Text, Tick>, outcome: SafeOutcome = :can_work) -> Int {
  @planner.send(Server.branch_call.record(@id, ticks, outcome, ""))
}

// ## What the planner sees

pub fn Drill.board(self) -> Board {
  @planner.send(Server.board.current()) else panic("the drill is open")
}

pub fn Drill.person(self, name: Str) -> Person {
  @board().people.first_where(person => person.name == name) else panic("they're in the drill")
}

pub fn Drill.id_of(self, name: Str) -> Text { record_for(@planner, name).id }

pub fn Drill.missing(self) -> Text {
  @board().people.filter(it => it.status is :missing).map(it => it.name).join(" ")
}

// Each line has its note in brackets.
pub fn Drill.timeline_of(self, name: Str) -> List<Text> {
  file = @planner.send(Server.follow_up.file(@id, @id_of(name)))
  file.timeline.map(line => if line.note == "" { line.text } else { "{line.text} ({line.note})" })
}

// Names each mailbox once for each mail that it has had about the drill.
pub fn Drill.mailed(self) -> Text {
  names = "ann bo cy di ed fay gus hal ida jay lee new".words().list()
  var mailed = List<Text>()
  for i, count in mail_counts(@since, names) {
    for _ in 0..count { mailed.push(names[i]) }
  }

  mailed.join(" ")
}
