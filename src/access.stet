// Who may see and do what. An export that takes `Staff` is for planners alone. Every other test of
// who the caller is belongs here, and so does every way into a private row.
import server/backend { Staff }
import server/private_rows { Private }

// A planner may read every private row.
pub fn read_as_planner<T>(_: Staff, stored: Private<T>) -> read T {
  from stored

  stored.read(private_rows.read_as(stored.owner)) else panic("it's read as its owner")
}
