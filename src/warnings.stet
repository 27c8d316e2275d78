// The routes for issuing and reading warnings.
import error
import json { Json }
import server/http { Request, Response, SignedIn }
import server/verbs { Verbs }
import ./changes
import ./geometry { Point }
import ./names { Name }
import ./outlines
import ./paging { PageQuery }
import ./reads
import ./replies { warning_json }
import ./warning { Expiration, Extent }

pub fn add_routes(edit router: http.Router<Text>) {
  router.write("POST /warnings", add)
  router.read("GET /warnings", list)
  router.read("GET /warnings/:id", show)
}

data NewWarning is Json { hazard: Name, outline: List<Point>, expires: Expiration }

fn add(caller: SignedIn<Text>, request: Request, new: NewWarning) -> Response {
  extent = Extent { outline: outlines.read(new.outline), expires: new.expires }
  changes.add_if_room(request, caller, (signed, state) => {
    warning.issue(new.hazard, extent, signed, state.zones.all().to_map())
  })
}

// Lists every warning, with the newest first.
fn list(_: SignedIn<Text>, request: Request, query: PageQuery) -> Response {
  now = Clock.now()
  reads.respond(request, state => {
    rows = state.warnings.all().reversed()
    paging.listing(rows.page(query.from, query.limit, (id, row) => warning_json(id, row, now)))
  })
}

fn show(_: SignedIn<Text>, request: Request, id: Str) -> Response {
  now = Clock.now()
  reads.respond(request, state => warning_json(id, error.found(state.warnings.get(id)), now))
}
