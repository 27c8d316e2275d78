// The routes by which an office revises its own warnings.
import json { Json }
import server/http { Request, Response, SignedIn }
import server/verbs { Verbs }
import ./changes
import ./geometry { Line, Point }
import ./outlines
import ./warning { Expiration, Extent, Reason, Revision, Signature, Warning }

pub fn add_routes(edit router: http.Router<Text>) {
  router.write("POST /warnings/:id/update", update)
  router.write("POST /warnings/:id/extend", extend)
  router.write("POST /warnings/:id/cancel", cancel)
}

// What a revision asks for. An outline or an expiration that's left out stays as it is.
data Redrawing is Json {
  based_on: Int,
  outline: List<Point>?,
  cut: Line?,
  expires: Expiration?,
  reason: Reason?,
} where cut is none or outline is none, "can't have both a cut and an outline"

fn Redrawing.applied_to(self, found: Warning, signed: Signature) -> (Revision, Extent) {
  revision = Revision { based_on: @based_on, reason: @reason, signed }
  current = found.current().extent
  outline = match (@outline, @cut) {
    (some(drawn), _) => outlines.read(drawn)
    (none, some(line)) => found.outline_after(line, revision)
    (none, none) => current.outline
  }

  (revision, Extent { outline, expires: @expires else current.expires })
}

fn update(caller: SignedIn<Text>, request: Request, id: Str, sent: Redrawing) -> Response {
  changes.write_if_room(request, caller, id, (found, signed, state) => {
    (revision, extent) = sent.applied_to(found, signed)
    found.update(revision, extent, state.zones.all().to_map())
  })
}

// An extension's body has no cut. It repeats the other fields, since sharing them by `Flat` would
// change which fault a bad body is refused for.
data Extension is Json {
  based_on: Int,
  outline: List<Point>?,
  expires: Expiration?,
  reason: Reason?,
}

fn Extension.redrawing(self) -> Redrawing {
  Redrawing {
    based_on: @based_on,
    outline: @outline,
    cut: none,
    expires: @expires,
    reason: @reason,
  }
}

fn extend(caller: SignedIn<Text>, request: Request, id: Str, sent: Extension) -> Response {
  changes.write_if_room(request, caller, id, (found, signed, state) => {
    (revision, extent) = sent.redrawing().applied_to(found, signed)
    found.extend(revision, extent, state.zones.all().to_map())
  })
}

data Cancellation is Json { based_on: Int, reason: Reason? }

fn cancel(caller: SignedIn<Text>, request: Request, id: Str, sent: Cancellation) -> Response {
  // If a full desk refused this, a false warning would stay in effect. It needs no key, since a
  // repeat would be refused anyway, as `not_live`.
  changes.write_even_if_full(request, caller, id, needs_key: false, (found, signed, _) => {
    found.cancel(Revision { based_on: sent.based_on, reason: sent.reason, signed })
  })
}
