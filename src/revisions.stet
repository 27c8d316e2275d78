// The routes by which an office revises its own warnings.
import error
import json { Json }
import server/http { Request, Response, SignedIn }
import server/verbs { Verbs }
import ./access
import ./geometry { Line, Point }
import ./outlines
import ./replies { refusal_error, warning_json }
import ./room
import ./warning { Expiration, Extent, Reason, Revision, Warning }

pub fn add_routes(edit router: http.Router<Text>) {
  router.write("POST /warnings/:id/update", update)
  router.write("POST /warnings/:id/extend", extend)
  router.write("POST /warnings/:id/cancel", cancel)
}

// An outline or an expiration that's left out stays as it is.
fn redrawn(found: Warning, outline: List<Point>?, expires: Expiration?) -> Extent {
  current = found.current().extent
  Extent {
    outline: if outline is some(drawn) { outlines.read(drawn) } else { current.outline },
    expires: expires else current.expires,
  }
}

data Shrinking is Json {
  based_on: Int,
  outline: List<Point>?,
  cut: Line?,
  expires: Expiration?,
  reason: Reason?,
} where cut is none or outline is none, "can't have both a cut and an outline"

fn Shrinking.applied_to(self, found: Warning, revision: Revision) -> Extent {
  extent = redrawn(found, @outline, @expires)
  cut = @cut else return extent
  outline = found.outline_after(cut, revision) catch e { fail refusal_error(e) }
  Extent { ..extent, outline }
}

fn update(caller: SignedIn<Text>, request: Request, id: Str, sent: Shrinking) -> Response {
  free = room.measure()
  room.write(request, caller, id, (state, tx) => {
    signed = access.signature(state, tx)
    var found = copy error.found(state.warnings.get(id)).value
    revision = Revision { based_on: sent.based_on, reason: sent.reason, signed }
    extent = sent.applied_to(found, revision)
    found.update(revision, extent, state.zones.all().to_map()) catch e { fail refusal_error(e) }
    free.check()
    state.warnings.put(id, Frozen.of(found))
    http.json_of(200, warning_json(id, found, tx.now))
  })
}

data Redrawing is Json {
  based_on: Int,
  outline: List<Point>?,
  expires: Expiration?,
  reason: Reason?,
}

fn extend(caller: SignedIn<Text>, request: Request, id: Str, sent: Redrawing) -> Response {
  free = room.measure()
  room.write(request, caller, id, (state, tx) => {
    signed = access.signature(state, tx)
    var found = copy error.found(state.warnings.get(id)).value
    revision = Revision { based_on: sent.based_on, reason: sent.reason, signed }
    extent = redrawn(found, sent.outline, sent.expires)
    found.extend(revision, extent, state.zones.all().to_map()) catch e { fail refusal_error(e) }
    free.check()
    state.warnings.put(id, Frozen.of(found))
    http.json_of(200, warning_json(id, found, tx.now))
  })
}

data Cancellation is Json { based_on: Int, reason: Reason? }

fn cancel(caller: SignedIn<Text>, request: Request, id: Str, sent: Cancellation) -> Response {
  // A repeat would be refused anyway, as `not_live`.
  room.write_even_if_full(request, caller, id, needs_key: false, (state, tx) => {
    signed = access.signature(state, tx)
    var found = copy error.found(state.warnings.get(id)).value
    revision = Revision { based_on: sent.based_on, reason: sent.reason, signed }
    found.cancel(revision) catch e { fail refusal_error(e) }
    tx.allow_when_full()  // Otherwise a false warning would stay in effect.
    state.warnings.put(id, Frozen.of(found))
    http.json_of(200, warning_json(id, found, tx.now))
  })
}
