// The routes by which an office revises its own warnings.
import error
import json { Json }
import server/http { Request, Response, SignedIn }
import server/verbs { Verbs }
import ./access
import ./geometry { Point }
import ./outlines
import ./replies { refusal_error, warning_json }
import ./room
import ./state { database }
import ./warning { Expiration, Extent, Reason, Revision, Warning }

pub fn add_routes(edit router: http.Router<Text>) {
  router.write("POST /warnings/:id/update", update)
  router.write("POST /warnings/:id/extend", extend)
  router.write("POST /warnings/:id/cancel", cancel)
}

data Redrawing is Json {
  based_on: Int,
  outline: List<Point>?,
  expires: Expiration?,
  reason: Reason?,
}

// An outline or an expiration that's left out stays as it is.
fn Redrawing.applied_to(self, found: Warning) -> Extent {
  current = found.current().extent
  Extent {
    outline: if @outline is some(drawn) { outlines.read(drawn) } else { current.outline },
    expires: @expires else current.expires,
  }
}

fn update(caller: SignedIn<Text>, request: Request, id: Str, sent: Redrawing) -> Response {
  free = room.measure()
  database.write(request, caller, (state, tx) => {
    signed = access.signature(state, tx)
    var found = copy error.found(state.warnings.get(id)).value
    revision = Revision { based_on: sent.based_on, reason: sent.reason, signed }
    extent = sent.applied_to(found)
    found.update(revision, extent, state.zones.all().to_map()) catch e { fail refusal_error(e) }
    free.check()
    state.warnings.put(id, Frozen.of(found))
    http.json_of(200, warning_json(id, found, tx.now))
  })
}

fn extend(caller: SignedIn<Text>, request: Request, id: Str, sent: Redrawing) -> Response {
  free = room.measure()
  database.write(request, caller, (state, tx) => {
    signed = access.signature(state, tx)
    var found = copy error.found(state.warnings.get(id)).value
    revision = Revision { based_on: sent.based_on, reason: sent.reason, signed }
    extent = sent.applied_to(found)
    found.extend(revision, extent, state.zones.all().to_map()) catch e { fail refusal_error(e) }
    free.check()
    state.warnings.put(id, Frozen.of(found))
    http.json_of(200, warning_json(id, found, tx.now))
  })
}

data Cancellation is Json { based_on: Int, reason: Reason? }

fn cancel(caller: SignedIn<Text>, request: Request, id: Str, sent: Cancellation) -> Response {
  database.write(request, caller, (state, tx) => {
    signed = access.signature(state, tx)
    var found = copy error.found(state.warnings.get(id)).value
    revision = Revision { based_on: sent.based_on, reason: sent.reason, signed }
    found.cancel(revision) catch e { fail refusal_error(e) }
    tx.allow_when_full()  // Otherwise a false warning would stay in effect.
    state.warnings.put(id, Frozen.of(found))
    http.json_of(200, warning_json(id, found, tx.now))
  })
}
