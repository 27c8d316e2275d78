// Saves each change to a warning. A route says what to do to the warning, and whether that needs
// room. This module does the rest: it waits for the change's turn, signs it, saves it, and replies
// with the warning. It also decides what becomes of an idempotency key on a full desk.
import bytes
import error
import server/http { Created, Request, Response, SignedIn }
import server/rules
import server/saved_state { Author, Edit, Tx }
import server/slots
import ./access
import ./replies { refusal_error, warning_json }
import ./room
import ./state { database, State }
import ./warning { Refusal, Signature, Warning }

// What a route does to a copy of the warning, given the caller's signature.
pub type Change = pure fn(edit Warning, Signature, State) fails Refusal | error.Error

// Saves a new warning, or fails with 507 if the desk is full.
pub inline fn add_if_room(
  request: Request,
  caller: SignedIn<Text>,
  issue: pure fn(Signature, State) -> Warning fails Refusal,
) -> Response {
  has_room = room.is_left()
  database.write(request, caller, (state, tx) => {
    signed = access.signature(state, tx)
    issued = issue(signed, state) catch e { fail refusal_error(e) }
    check_room(has_room)
    id = tx.new_id()
    state.warnings.insert(id, Frozen.of(issued))
    Created(warning_json(id, issued, tx.now)).respond()
  })
}

// Changes the warning with this id, or fails with 507 if the desk is full.
pub inline fn write_if_room(
  request: Request,
  caller: SignedIn<Text>,
  id: Str,
  change: Change,
) -> Response {
  has_room = room.is_left()
  write_in_turn(request, caller, id, (state, tx) => {
    changed = changed_copy(state, tx, id, change)
    check_room(has_room)
    save(edit state, tx, id, changed)
  })
}

// Changes the warning with this id, in the room that's kept for answers and cancellations. The
// request's idempotency key can't get it refused. If the memory or the disk is full, the key is
// saved without its reply, and only if the change `needs_key` to refuse a repeat.
pub inline fn write_even_if_full(
  request: Request,
  caller: SignedIn<Text>,
  id: Str,
  needs_key: Bool,
  change: Change,
) -> Response {
  // A full disk only shows when a write is refused. That one saved nothing, so another may follow.
  if room.is_left() {
    {
      return write_in_turn(request, caller, id, (state, tx) => {
        change_even_if_full(edit state, edit tx, id, change)
      })
    } catch error.Error { status: 507, .. } {}
  }

  keyed = rules.caller(caller)
  by = if needs_key { keyed } else { keyed.ignore_idempotency_key() }
  write_in_turn(request, by, id, (state, tx) => {
    tx.mark_response_secret()
    change_even_if_full(edit state, edit tx, id, change)
  })
}

inline fn change_even_if_full(edit state: State, edit tx: Tx, id: Str, change: Change) -> Response {
  changed = changed_copy(state, tx, id, change)
  tx.allow_when_full()
  save(edit state, tx, id, changed)
}

// Like `database.write`, for a change to the warning with this id. There's only room to change one
// large warning at a time, so it may wait for its turn.
inline fn write_in_turn(
  request: Request,
  by: any Author,
  id: Str,
  write: Edit<State, Response>,
) -> Response {
  size = bytes.memory_size(database.state().warnings.get(id)) else panic("it can be measured")
  slots.run_when_free_by_size("changes", size, room.changing_bytes, forever, () => {
    database.write(request, by, write)
  }) else fail error.unavailable("a change ran out of time as it waited for its turn")
}

inline fn changed_copy(state: State, tx: Tx, id: Str, change: Change) -> Warning {
  signed = access.signature(state, tx)
  var changed = copy error.found(state.warnings.get(id)).value
  change(edit changed, signed, state) catch Refusal(refusal) { fail refusal_error(refusal) }
  changed
}

inline fn save(edit state: State, tx: Tx, id: Str, changed: Warning) -> Response {
  state.warnings.put(id, Frozen.of(changed))
  http.json_of(200, warning_json(id, changed, tx.now))
}

// The room is measured before the write, where memory can be read. But it's checked last, so that a
// repeat or a bad request gets its usual reply.
fn check_room(has_room: Bool) {
  if has_room { return }
  full = error.new(507, "memory is full, so nothing was saved", code: "memory")
  fail error.with_client_message(full, "there's no room to save it")
}
