// The route that says which warnings cover a point.
import json { Json }
import server/http { Request, SignedIn }
import server/verbs { Verbs }
import ./geometry { Point }
import ./state { database, State }

pub fn add_routes(edit router: http.Router<Text>) { router.read("GET /coverage", show) }

data Place is http.Query { x: geometry.Coordinate, y: geometry.Coordinate }

// `until` is when the warning ends at this point.
data Cover is Json { id: Text, office: Text, hazard: Text, version: Int, until: Moment }

// This isn't sent in pages, so that no reader can miss a warning by stopping at the first.
data Covers is Json { warnings: List<Cover> }

fn show(_: SignedIn<Text>, request: Request, place: Place) -> Covers {
  now = Clock.now()
  point = Point { x: place.x, y: place.y }
  database.read(request, state => Covers { warnings: covers(state, point, now) })
}

fn covers(state: State, point: Point, now: Moment) -> List<Cover> {
  owners = state.owners_of(point)
  var found = List<Cover>()
  for row in state.warnings.all_by(it => it.live_until).after(now) {
    live = row.value()
    if live.covered_until(point, owners) is some(until) and now < until {
      version = live.versions.size
      found.push(Cover { id: row.key(), office: live.office, hazard: live.hazard, version, until })
    }
  }

  found
}
