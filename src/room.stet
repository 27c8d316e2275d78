// The desk's whole memory budget. src/changes.stet and src/reads.stet keep to it.
//
// These shares of the memory limit are set by the library:
// - At 70%, `has_memory_for_growth` says no. The desk takes no more issues, updates or extensions
//   once its data, with the room that it keeps for answers and cancellations, comes to that.
// - At 75%, the store is full, and takes only changes that add about a kilobyte. The runtime also
//   starts to stop requests, so reads stay below this.
import runtime
import system
import server/config
import ./state { database, State }

data Fraction { numerator: Int, denominator: Int }

fn Fraction.of(self, bytes: Int) -> Int { bytes / @denominator * @numerator }

// ## Room for answers and cancellations

// For the requests that are under way, since 5% of a small limit is too little.
const working_bytes = 4 << 20

// With its share of what's past 70%, this is about what a cancellation adds at 64 corners.
const bytes_per_live_warning = 850

// A warning is large if it takes more memory than this. src/state.stet indexes those by size.
pub const large_bytes = 16 << 10

// A change holds two more copies of its warning, and the buffers that it's saved from. Together
// they've been measured at 4 to 6 times the warning's size.
const copies_per_change = 6

// Changes to warnings run together only while their sizes add up to no more than this.
pub const changing_bytes = 512 << 10

// An ended warning counts too, since the store writes them all out whenever it rewrites its log.
fn bytes_to_change_largest(state: State) -> Int {
  copies_per_change * (state.warnings.all_by(it => it.large).reversed().first()?.walk_key() else 0)
}

fn bytes_to_keep(state: State, now: Moment) -> Int {
  live_count = state.warnings.all_by(it => it.live_until).after(now).count()
  var kept = working_bytes + bytes_to_change_largest(state) + bytes_per_live_warning * live_count

  // Answering all of a large warning's zones takes about as much again.
  for row in state.warnings.all_by(it => it.large_until).after(now) { kept += row.walk_key().1 }
  kept
}

// Returns whether there's room for an issue, an update or an extension.
pub fn is_left() -> Bool {
  config.has_memory_for_growth(bytes_to_keep(database.state(), Clock.now()))
}

// ## Room for reads

// The runtime starts to stop requests at this much of the limit.
const usable_part = Fraction { numerator: 3, denominator: 4 }

// A read first gets only this much of what's free, so that many can run at once.
const first_read_part = Fraction { numerator: 1, denominator: 64 }
const least_first_read_bytes = 256 << 10

// A reply's body is copied on its way out, so its read needs room for two.
const body_part = Fraction { numerator: 1, denominator: 2 }

// In a scene, the runtime doesn't measure memory.
fn free_bytes() -> Int {
  match (runtime.read(:memory_limit), runtime.read(:memory)) {
    (some(limit), some(in_use)) => usable_part.of(limit) - in_use
    else => system.no_limit
  }
}

pub fn bytes_for_first_read() -> Int {
  max(first_read_part.of(free_bytes()), least_first_read_bytes)
}

// This is for one read at a time. It leaves room for other requests, and to change any warning.
pub fn bytes_for_large_read() -> Int {
  spare = free_bytes() - bytes_to_change_largest(database.state())
  max(spare - working_bytes, working_bytes)
}

pub fn largest_body(read_bytes: Int) -> Int { body_part.of(read_bytes) }

// ## Asking for more

// The server asks for this multiple of what it needs. That is then under 70% of the limit, even
// with the sixteenth that the runtime may keep for itself.
const headroom = Fraction { numerator: 8, denominator: 5 }

const megabyte = 1 << 20

// Call this once the data is loaded. An earlier release may have kept less room, or its data may
// take more now. The server starts anyway, since its warnings can still be read.
pub fn ask_for_memory_if_short() {
  if is_left() { return }
  data_bytes = runtime.read(:memory_long_lived) else return
  needed = data_bytes + bytes_to_keep(database.state(), Clock.now())
  megabytes = headroom.of(needed).ceil_div(megabyte)
  Log.line(
    "desk: it needs more memory to take new warnings, and to be sure of canceling or answering those that are live. Restart it with STET_MEMORY={megabytes}M or more"
  )
}
