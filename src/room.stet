// Keeps some memory for answers and cancellations. The store is full at 75% of the limit, and then
// takes only those that add about a kilobyte, which is less than a long reason or a few dozen
// zones. So the desk takes no more issues, updates or extensions from 70%.
import error
import server/config

// A change holds a warning's old and new copies at once, and 5% of a small limit is too little for
// that.
const working_bytes = 4 << 20

pub type Room { is_left: Bool }

// A change can't read this itself, so call it first.
pub fn measure() -> Room {
  Room { is_left: config.has_memory_for_growth(working_bytes) }
}

// Call this last in the change, so that a repeat or a bad request gets its usual reply.
pub fn Room.check(self) {
  if @is_left { return }
  full = error.new(507, "memory is full, so nothing was saved", code: "memory")
  fail error.with_client_message(full, "there's no room to save it")
}
