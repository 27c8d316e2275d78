// The routes by which administrators assign zones to offices.
import error
import json { Json }
import server/http { Request, Response, SignedIn, Staff }
import server/verbs { Verbs }
import ./access
import ./geometry { Point }
import ./names { Code }
import ./offices
import ./outlines
import ./paging { PageQuery }
import ./reads
import ./state { database, State }
import ./zone { Zone }

const max_zones = 5_000

pub fn add_routes(edit router: http.Router<Text>) {
  router.read("GET /zones", list)
  router.write("PUT /zones/:code", assign)
  router.write("DELETE /zones/:code", remove)
}

data NewZone is Json { office: Code, outline: List<Point> }
data ZoneJson is Json { code: Text, office: Text, outline: List<Point> }

fn zone_json(code: Str, zone: Zone) -> ZoneJson {
  ZoneJson { code, office: zone.office, outline: zone.outline.corners }
}

fn list(_: SignedIn<Text>, request: Request, query: PageQuery) -> Response {
  reads.respond(request, state => {
    paging.listing(
      state.zones.all().page(query.from, query.limit, (code, zone) => zone_json(code, zone))
    )
  })
}

// Adds a zone, redraws it or gives it to another office.
fn assign(caller: Staff<Text>, request: Request, code: Code, new: NewZone) -> Response {
  zone = Frozen.of(Zone { office: new.office, outline: outlines.read(new.outline) })
  database.write(request, caller, (state, tx) => {
    access.check_admin(tx)
    offices.check_exists(state, zone.office)
    is_new = not state.zones.has(code)
    if is_new and state.zones.size() >= max_zones {
      fail error.conflict("There can be at most {max_zones} zones.", code: "too_many_zones")
    }

    check_is_quiet(state, code, zone, tx.now)
    state.zones.put(code, zone)
    if state.overlaps_another_zone(code, zone.outline) {
      fail error.conflict("That overlaps another zone.", code: "zones_overlap")
    }

    http.json_of(if is_new { 201 } else { 200 }, zone_json(code, zone))
  })
}

fn remove(caller: Staff<Text>, request: Request, code: Code) -> Response {
  database.write(request, caller, (state, tx) => {
    access.check_admin(tx)
    _ = error.found(state.zones.get(code))
    check_is_quiet(state, code, none, tx.now)
    state.zones.remove(code)
    http.empty(204)
  })
}

// A change under a live warning could extend it, or take it away from people, with no record.
fn check_is_quiet(state: State, code: Str, new_zone: Frozen<Zone>?, now: Moment) {
  old_zone = state.zones.get(code)
  if old_zone == new_zone { return }
  if state.has_live_warning_in(old_zone, now) or state.has_live_warning_in(new_zone, now) {
    fail error.conflict("A live warning reaches that zone.", code: "zone_in_use")
  }
}
