// Runs each route's read within the memory that src/room.stet allows it, so that one which is too
// large is refused before it takes what other requests need.
import error
import json { Json }
import tasks
import server/http { Request, Response }
import server/slots
import ./room
import ./state { database, State }

// Responds with the JSON of what `reply` makes of the state, or fails with 507.
pub fn respond<T: Json + Copy + Owned>(
  request: Request,
  reply: pure fn(State) -> T fails error.Error,
) -> Response {
  share = room.bytes_for_first_read()
  if respond_within(share, request, reply) is some(response) { return response }

  // One that needs more starts again, with no other such read beside it.
  slots.run_when_free("large reads", () => 1, forever, () => {
    _ = tasks.sleep(20ms)  // The memory in use is sampled, and may still include the last one's.
    respond_within(room.bytes_for_large_read(), request, reply) else fail too_large()
  }) else fail error.unavailable("a large read ran out of time as it waited for its turn")
}

// Returns none if that takes more than `most` bytes.
fn respond_within<T: Json + Copy + Owned>(
  most: Int,
  request: Request,
  reply: pure fn(State) -> T fails error.Error,
) -> Response? {
  tasks.isolated(limits: tasks.Limits { memory: most }, () => {
    response = http.json_of(200, database.read(request, reply))
    is_too_large = response.bytes() is some(body) and body.size > room.largest_body(most)
    if is_too_large { none } else { some(response) }
  }) catch tasks.StopReport(report) {
    match report.reason {
      :memory => none
      :canceled | :shutdown => fail error.unavailable("a read was stopped")
      :panic | :cpu => fail error.new(500, "a read was stopped by {report.reason}")
    }
  }
}

fn too_large() -> error.Error {
  refusal = error.new(507, "a reply was too large for the free memory", code: "over_memory")
  error.with_client_message(refusal, "the reply is too large for the memory that's free")
}
