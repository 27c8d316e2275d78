// Runs each route's read within the memory that's free, so that one which is too large is refused
// before it takes what other requests need.
import error
import json { Json }
import runtime
import system
import tasks
import server/http { Request, Response }
import server/slots
import ./room
import ./state { database, State }

// A read first gets this fraction of what's free, so that many can run at once.
const shares = 64
const smallest_share = 256 << 10

// Responds with the JSON of what `reply` makes of the state, or fails with 507.
pub fn respond<T: Json + Copy + Owned>(
  request: Request,
  reply: pure fn(State) -> T fails error.Error,
) -> Response {
  share = max(free_bytes() / shares, smallest_share)
  if respond_within(share, request, reply) is some(response) { return response }

  // One that needs more starts again, with no other such read beside it.
  slots.run_when_free("large reads", () => 1, forever, () => {
    _ = tasks.sleep(20ms)  // The memory in use is sampled, and may still include the last one's.
    spare = free_bytes() - room.bytes_to_change_largest(database.state())
    respond_within(max(spare - room.working_bytes, room.working_bytes), request, reply)
      else fail too_large()
  }) else fail error.unavailable("a large read ran out of time as it waited for its turn")
}

// The runtime starts to stop requests at 75% of the limit. In a scene, it doesn't measure memory.
fn free_bytes() -> Int {
  match (runtime.read(:memory_limit), runtime.read(:memory)) {
    (some(limit), some(in_use)) => limit / 4 * 3 - in_use
    else => system.no_limit
  }
}

// Returns none if that takes more than `most` bytes.
fn respond_within<T: Json + Copy + Owned>(
  most: Int,
  request: Request,
  reply: pure fn(State) -> T fails error.Error,
) -> Response? {
  tasks.isolated(limits: tasks.Limits { memory: most }, () => {
    response = http.json_of(200, database.read(request, reply))

    // The body is copied on its way out, so there has to be room for two.
    if response.bytes() is some(body) and body.size > most / 2 { none } else { some(response) }
  }) catch tasks.StopReport(report) {
    match report.reason {
      :memory => none
      :canceled | :shutdown => fail error.unavailable("a read was stopped")
      :panic | :cpu => fail error.new(500, "a read was stopped by {report.reason}")
    }
  }
}

fn too_large() -> error.Error {
  refusal = error.new(507, "a reply was too large for the free memory", code: "over_memory")
  error.with_client_message(refusal, "the reply is too large for the memory that's free")
}
