// The routes by which an office revises its own warnings.
import json { Json }
import server/http { Request, Response, SignedIn }
import server/verbs { Verbs }
import ./changes
import ./geometry { Line, Point }
import ./outlines
import ./warning { Expiration, Extent, Reason, Revision, Warning }

pub fn add_routes(edit router: http.Router<Text>) {
  router.write("POST /warnings/:id/update", update)
  router.write("POST /warnings/:id/extend", extend)
  router.write("POST /warnings/:id/cancel", cancel)
}

// An outline or an expiration that's left out stays as it is.
fn redrawn(found: Warning, outline: List<Point>?, expires: Expiration?) -> Extent {
  current = found.current().extent
  Extent {
    outline: if outline is some(drawn) { outlines.read(drawn) } else { current.outline },
    expires: expires else current.expires,
  }
}

data Shrinking is Json {
  based_on: Int,
  outline: List<Point>?,
  cut: Line?,
  expires: Expiration?,
  reason: Reason?,
} where cut is none or outline is none, "can't have both a cut and an outline"

fn Shrinking.applied_to(self, found: Warning, revision: Revision) -> Extent {
  extent = redrawn(found, @outline, @expires)
  cut = @cut else return extent
  Extent { ..extent, outline: found.outline_after(cut, revision) }
}

fn update(caller: SignedIn<Text>, request: Request, id: Str, sent: Shrinking) -> Response {
  changes.write_if_room(request, caller, id, (found, signed, state) => {
    revision = Revision { based_on: sent.based_on, reason: sent.reason, signed }
    extent = sent.applied_to(found, revision)
    found.update(revision, extent, state.zones.all().to_map())
  })
}

data Redrawing is Json {
  based_on: Int,
  outline: List<Point>?,
  expires: Expiration?,
  reason: Reason?,
}

fn extend(caller: SignedIn<Text>, request: Request, id: Str, sent: Redrawing) -> Response {
  changes.write_if_room(request, caller, id, (found, signed, state) => {
    revision = Revision { based_on: sent.based_on, reason: sent.reason, signed }
    extent = redrawn(found, sent.outline, sent.expires)
    found.extend(revision, extent, state.zones.all().to_map())
  })
}

data Cancellation is Json { based_on: Int, reason: Reason? }

fn cancel(caller: SignedIn<Text>, request: Request, id: Str, sent: Cancellation) -> Response {
  // If a full desk refused this, a false warning would stay in effect. It needs no key, since a
  // repeat would be refused anyway, as `not_live`.
  changes.write_even_if_full(request, caller, id, needs_key: false, (found, signed, _) => {
    found.cancel(Revision { based_on: sent.based_on, reason: sent.reason, signed })
  })
}
