// A drill for scenes to start from.
import calls { ExportCall }
import server/scenarios { TestClient, anonymous }
import ../share/status { Condition, Outcome }
import ./account { joined_at, signed_in }
import ./board { Board, Person }
import ./branches { add_branch }
import ./calling
import ./check_in
import ./roll_calls { start_drill }
import ./staff { Details, details_for, record_for }
import ./state { Note }

pub data Drill { id: Text, planner: TestClient, ann: TestClient, bo: TestClient, cy: TestClient }

// Petone needs two of ann, bo and cy. Karori needs one of di and ed, who have no accounts.
pub fn Drill.new() -> Drill {
  planner = signed_in("admin")
  (petone, karori) = (add_branch(planner, "Petone", 2), add_branch(planner, "Karori", 1))
  (ann, bo, cy) = (joined_at("ann", petone), joined_at("bo", petone), joined_at("cy", petone))
  di = Details {
    ..details_for("di", karori),
    phone: "+64 21 555 0144",
    other_phone: "(04) 555-0145",
  }

  _ = planner.send(Server.staff.add(di))
  _ = planner.send(Server.staff.add(Details { ..details_for("ed", karori), email: none }))
  Drill { id: start_drill(planner), planner, ann, bo, cy }
}

// Petone alone, which needs two of ann, bo, cy and di. Cy and di haven't joined, and no roll call
// is open until `start`.
pub fn Drill.at_petone() -> Drill {
  planner = signed_in("admin")
  petone = add_branch(planner, "Petone", 2)
  (ann, bo) = (joined_at("ann", petone), joined_at("bo", petone))
  for name in ["cy", "di"] {
    _ = planner.send(Server.staff.add(details_for(name, petone)))
  }

  Drill { id: "", planner, ann, bo, cy: anonymous() }
}

pub fn Drill.start(self) -> Drill { Drill { ..self, id: start_drill(@planner) } }

pub fn Drill.id_of(self, name: Str) -> Text { record_for(@planner, name).id }

pub fn Drill.answer(self, employee: TestClient, condition: Condition) {
  employee.send(@answering(employee, condition))
}

// The call that their page would make, if it was up to date.
pub fn Drill.answering(self, employee: TestClient, condition: Condition) -> ExportCall<()> {
  Server.check_in.answer(@id, condition, check_in.standing_of(employee).times_asked)
}

pub fn Drill.volunteer(self, employee: TestClient) {
  @answer(employee, :can_work)
  employee.send(Server.check_in.set_can_call(@id, true))
}

pub fn Drill.record(self, caller: TestClient, name: Str, outcome: Outcome, note: Note = "") {
  caller.send(Server.calling.record(@id, @id_of(name), outcome, note))
}

pub fn Drill.board(self) -> Board {
  @planner.send(Server.board.current()) else panic("the drill is open")
}

pub fn Drill.person(self, name: Str) -> Person {
  @board().people.first_where(person => person.name == name) else panic("they're in the drill")
}

pub fn calls_of(caller: TestClient) -> List<Text> {
  caller.send(Server.calling.list()).to_phone.map(person => person.name)
}
