// The route that says which warnings cover a point.
import json { Json }
import server/http { Request, Response, SignedIn }
import server/verbs { Verbs }
import ./geometry { Coordinate, Point }
import ./reads
import ./state { State }
import ./warning { Spot }

pub fn add_routes(edit router: http.Router<Text>) { router.read("GET /coverage", show) }

data PointQuery is http.Query { x: Coordinate, y: Coordinate }

// `until` is when the warning ends at this point.
data Cover is Json { id: Text, office: Text, hazard: Text, version: Int, until: Moment }

// This isn't sent in pages, so that no reader can miss a warning by stopping at the first.
data Covers is Json { warnings: List<Cover> }

fn show(_: SignedIn<Text>, request: Request, asked: PointQuery) -> Response {
  now = Clock.now()
  point = Point { x: asked.x, y: asked.y }
  reads.respond(request, state => Covers { warnings: covers(state, point, now) })
}

fn covers(state: State, point: Point, now: Moment) -> List<Cover> {
  // A reader is told of every warning that's in effect, and no other.
  spec spot = Spot { place: point.place(), zones: state.zones_at(point), time: now }
  claim every cover in result {
    state.warnings.row(cover.id) is some(row) and row.is_in_effect(spot)
  }

  claim every id: Text {
    if state.warnings.row(id) is some(row) and row.is_in_effect(spot) {
      any cover in result { cover.id == id }
    }
  }

  // `until` is just when it stops being in effect there, unless it's revised or answered first.
  claim every cover in result {
    state.warnings.row(cover.id) is some(row) and every time: Moment {
      (time < cover.until) == row.is_in_effect(Spot { ..spot, time })
    }
  }

  claim every cover in result {
    state.warnings.row(cover.id) is some(row)
      and cover.office == row.office
      and cover.hazard == row.hazard
      and cover.version == row.versions.size
  }

  zones = state.zones_at(point)
  state.pick_live(now, (id, live) => {
    until = try live.covered_until(point, zones)
    if until <= now { return none }
    Cover { id, office: live.office, hazard: live.hazard, version: live.versions.size, until }
  })
}
