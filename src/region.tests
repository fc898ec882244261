// A bank of three branches, for scenes in which a roll call covers only some.
import calls { Edit }
import email { Email }
import server/scenarios { Checkpoint, TestClient, checkpoint, wait }
import ../share/coverage { Coverage }
import ./account { joined_at, signed_in }
import ./branches { add_branch }
import ./drill { Drill }
import ./roll_calls
import ./staff { Details, details_for, record_for }
import ./staff_mail { mail_counts }
import ./state { Name }

// `since` is from just before the drill began.
pub data Region {
  drill: Drill,
  since: Checkpoint,
  di: TestClient,
  fay: TestClient,
  gus: TestClient,
  petone: Text,
  karori: Text,
  nelson: Text,
}

// Petone needs two of ann, bo and cy, Karori one of di and ed, and Nelson one of fay and gus. All
// but ed have joined. No roll call is open until `start`.
pub fn Region.new() -> Region {
  planner = signed_in("admin")
  petone = add_branch(planner, "Petone", 2)
  (karori, nelson) = (add_branch(planner, "Karori", 1), add_branch(planner, "Nelson", 1))
  (ann, bo, cy) = (joined_at("ann", petone), joined_at("bo", petone), joined_at("cy", petone))
  di = joined_at("di", karori)
  _ = planner.send(Server.staff.add(details_for("ed", karori)))
  (fay, gus) = (joined_at("fay", nelson), joined_at("gus", nelson))
  drill = Drill { id: "", planner, ann, bo, cy }
  Region { drill, since: checkpoint(), di, fay, gus, petone, karori, nelson }
}

pub fn Region.start(self, coverage: Coverage) -> Region {
  id = @drill.planner.send(Server.roll_calls.start(:drill, "", coverage))
  Region { ..self, drill: Drill { ..@drill, id } }
}

pub fn Region.in_drill_of_petone() -> Region {
  region = Region()
  region.start(:ticked([region.petone]))
}

pub fn Region.add(self, name: Name, branch_id: Str) {
  _ = @drill.planner.send(Server.staff.add(details_for(name, branch_id)))
}

// `mailbox` is what comes before @example.com. Whatever is left out stays as it is.
pub fn Region.change(self, name: Str, branch_id: Text? = none, mailbox: Text? = none) {
  record = record_for(@drill.planner, name)
  var changed = copy record.details
  if branch_id is some(id) { changed.branch_id = id }
  if mailbox is some(it) { changed.email = Email.read("{it}@example.com") }
  _ = @drill.planner.send(Server.staff.update(record.id, Edit.of(record.details, changed)))
}

// Names each mailbox once for each mail that it has had about the drill.
pub fn Region.mailed(self) -> Text {
  names: [Str] = ["ann", "bo", "cy", "di", "ed", "fay", "gus", "hal", "new"]
  var mailed = List<Text>()
  for i, count in mail_counts(@since, names) {
    for _ in 0..count { mailed.push(names[i]) }
  }

  mailed.join(" ")
}

pub fn Region.missing(self) -> Text {
  @drill.board().people.filter(it => it.status is :missing).map(it => it.name).join(" ")
}
