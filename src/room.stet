// Keeps memory for answers and cancellations. The store is full at 75% of the limit, and then
// takes only those that add about a kilobyte. So the desk takes no more issues, updates or
// extensions once its data, with the room that's kept here, comes to 70%.
import runtime
import server/config
import ./state { database, State }

// For the requests that are under way, since 5% of a small limit is too little.
pub const working_bytes = 4 << 20

// With its share of what's past 70%, this is about what a cancellation adds at 64 corners.
const bytes_per_live_warning = 850

// A change holds two more copies of its warning, and the buffers that it's saved from. Together
// they've been measured at 4 to 6 times the warning's size.
const copies_per_change = 6

// Changes to warnings run together only while their sizes add up to no more than this.
pub const changing_bytes = 512 << 10

// An ended warning counts too, since the store writes them all out whenever it rewrites its log.
pub fn bytes_to_change_largest(state: State) -> Int {
  copies_per_change * (state.warnings.all_by(it => it.large).reversed().first()?.walk_key() else 0)
}

fn bytes_to_keep(state: State, now: Moment) -> Int {
  live_count = state.warnings.all_by(it => it.live_until).after(now).count()
  var kept = working_bytes + bytes_to_change_largest(state) + bytes_per_live_warning * live_count

  // Answering all of a large warning's zones takes about as much again.
  for row in state.warnings.all_by(it => it.large_until).after(now) { kept += row.walk_key().1 }
  kept
}

// Returns whether there's room for an issue, an update or an extension.
pub fn is_left() -> Bool {
  config.has_memory_for_growth(bytes_to_keep(database.state(), Clock.now()))
}

// Call this once the data is loaded. An earlier release may have kept less room, or its data may
// take more now. The server starts anyway, since its warnings can still be read.
pub fn ask_for_memory_if_short() {
  if is_left() { return }
  data_bytes = runtime.read(:memory_long_lived) else return
  needed = data_bytes + bytes_to_keep(database.state(), Clock.now())

  // That's then under 70% of the limit, even with the sixteenth that the runtime may keep for
  // itself.
  megabytes = (needed / 5 * 8).ceil_div(1 << 20)
  Log.line(
    "desk: it needs more memory to take new warnings, and to be sure of canceling or answering those that are live. Restart it with STET_MEMORY={megabytes}M or more"
  )
}
