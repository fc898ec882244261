// A bank of three branches, for scenes in which a roll call covers only some.
import server/scenarios { Checkpoint, TestClient, checkpoint }
import ../../share/coverage { Coverage }
import ../roll_calls
import ../staff
import ../staff_mail
import ../state { Name }
import ../widening
import ./accounts { joined_at, mail_counts, signed_in }
import ./drill { Drill }
import ./staff_list { add_branch, details_for }

// `since` is from just before the drill began.
pub data Region {
  drill: Drill,
  since: Checkpoint,
  di: TestClient,
  fay: TestClient,
  gus: TestClient,
  petone: Text,
  karori: Text,
  nelson: Text,
}

// Petone needs two of ann, bo and cy, Karori one of di and ed, and Nelson one of fay and gus. All
// but ed have joined. No roll call is open until `start`.
pub fn Region.new() -> Region {
  planner = signed_in("admin")
  petone = add_branch(planner, "Petone", 2)
  (karori, nelson) = (add_branch(planner, "Karori", 1), add_branch(planner, "Nelson", 1))
  (ann, bo, cy) = (joined_at("ann", petone), joined_at("bo", petone), joined_at("cy", petone))
  di = joined_at("di", karori)
  _ = planner.send(Server.staff.add(details_for("ed", karori)))
  (fay, gus) = (joined_at("fay", nelson), joined_at("gus", nelson))
  drill = Drill { id: "", planner, ann, bo, cy }
  Region { drill, since: checkpoint(), di, fay, gus, petone, karori, nelson }
}

pub fn Region.start(self, coverage: Coverage) -> Region {
  id = @drill.planner.send(Server.roll_calls.start(:drill, "", coverage))
  Region { ..self, drill: Drill { ..@drill, id } }
}

pub fn Region.in_drill_of_petone() -> Region {
  region = Region()
  region.start(:ticked([region.petone]))
}

pub fn Region.add(self, name: Name, branch_id: Str) {
  _ = @drill.planner.send(Server.staff.add(details_for(name, branch_id)))
}

// Names each mailbox once for each mail that it has had about the drill.
pub fn Region.mailed(self) -> Text {
  names: [Str] = ["ann", "bo", "cy", "di", "ed", "fay", "gus", "hal", "new"]
  var mailed = List<Text>()
  for i, count in mail_counts(@since, names) {
    for _ in 0..count { mailed.push(names[i]) }
  }

  mailed.join(" ")
}

pub fn Region.missing(self) -> Text {
  @drill.board().people.filter(it => it.status is :missing).map(it => it.name).join(" ")
}

pub fn add_branch_to(region: Region, branch_id: Text) {
  region.drill.planner.send(Server.widening.add_branches(region.drill.id, [branch_id]))
}

pub fn bring_into(region: Region, name: Str) {
  region.drill.planner.send(Server.widening.bring_in(region.drill.id, region.drill.id_of(name)))
}

pub fn ask_for_callers_in(region: Region) -> Int {
  region.drill.planner.send(Server.staff_mail.ask_for_callers(region.drill.id))
}

pub data Bank { drill: Drill, fay: TestClient, ida: TestClient, petone: Text, karori: Text }

// A drill of Petone, which needs three of ann, bo, cy, di and ed, and of Karori, which needs one of
// fay, gus and hal. Nelson has ida. All have joined.
pub fn Bank.new() -> Bank {
  planner = signed_in("admin")
  (petone, karori) = (add_branch(planner, "Petone", 3), add_branch(planner, "Karori", 1))
  (ann, bo, cy) = (joined_at("ann", petone), joined_at("bo", petone), joined_at("cy", petone))
  for name in ["di", "ed"] { _ = joined_at(name, petone) }
  fay = joined_at("fay", karori)
  for name in ["gus", "hal"] { _ = joined_at(name, karori) }
  ida = joined_at("ida", add_branch(planner, "Nelson", 1))
  id = planner.send(Server.roll_calls.start(:drill, "", :ticked([petone, karori])))
  Bank { drill: Drill { id, planner, ann, bo, cy }, fay, ida, petone, karori }
}
