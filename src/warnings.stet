// The routes for issuing and reading warnings.
import error
import json { Json }
import server/http { Created, Request, Response, SignedIn }
import server/verbs { Verbs }
import ./access
import ./geometry { Point }
import ./names { Name }
import ./outlines
import ./paging { PageQuery }
import ./reads
import ./replies { WarningJson, refusal_error, warning_json }
import ./room
import ./state { database }
import ./warning { Expiration, Extent }

pub fn add_routes(edit router: http.Router<Text>) {
  router.write("POST /warnings", add)
  router.read("GET /warnings", list)
  router.read("GET /warnings/:id", show)
}

data NewWarning is Json { hazard: Name, outline: List<Point>, expires: Expiration }

fn add(caller: SignedIn<Text>, request: Request, new: NewWarning) -> Response {
  extent = Extent { outline: outlines.read(new.outline), expires: new.expires }
  free = room.measure()
  database.write(request, caller, (state, tx) => {
    signed = access.signature(state, tx)
    zones = state.zones.all().to_map()
    issued = warning.issue(new.hazard, extent, signed, zones) catch e { fail refusal_error(e) }
    free.check()
    id = tx.new_id()
    state.warnings.insert(id, Frozen.of(issued))
    Created(warning_json(id, issued, tx.now)).respond()
  })
}

// Lists every warning, with the newest first.
fn list(_: SignedIn<Text>, request: Request, query: PageQuery) -> Response {
  now = Clock.now()
  reads.respond(request, state => {
    rows = state.warnings.all().reversed()
    paging.listing(rows.page(query.from, query.limit, (id, row) => warning_json(id, row, now)))
  })
}

fn show(_: SignedIn<Text>, request: Request, id: Str) -> Response {
  now = Clock.now()
  reads.respond(request, state => warning_json(id, error.found(state.warnings.get(id)), now))
}
