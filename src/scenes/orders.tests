// Ways to send several calls in many orders.
import tasks
import server/scenarios { Reply, wait }

// Makes `count` calls at the same time, and returns their replies. A scene is too long for
// `simulate` to try more than a dozen or so orders, but it tries that many for each choice of
// `each`. So this chooses who is late, and by how much.
pub fn at_once(count: Int, send: concurrent fn(Int) -> Reply) -> List<Reply> {
  (late, delay) = (each(0..count), each(0ms, 2ms, 8ms))
  simulate(only: [], () => tasks.map_index(count, i => {
    if i == late { wait(delay) }
    send(i)
  }))
}

// Makes them one after another. Changes are saved one at a time, so every race ends as one of these
// orders does.
pub fn in_each_order(count: Int, send: fn(Int) -> Reply) -> List<Reply> {
  var left = List.filled_by(count, i => i), replies = List<Reply>()
  while not left.is_empty() { replies.push(send(left.remove(each(0..left.size)))) }
  replies
}
