// The route that lists the zones which a warning reaches into, to anyone who's signed in.
import error
import json { Json }
import server/http { Request, SignedIn }
import server/verbs { Verbs }
import ./state { database, State }
import ./warning { Warning }
import ./zone { Zone }

pub fn add_routes(edit router: http.Router<Text>) { router.read("GET /warnings/:id/zones", show) }

type ZoneStatus = home | pending | accepted | declined | withdrawn

// `until` is when the warning ends inside the zone, if it's in effect anywhere there.
data WarnedZone { code: Text, office: Text, status: ZoneStatus, asked_in: Int?, until: Moment? }

data WarnedZones is Json { version: Int, zones: List<WarnedZone> }

fn show(_: SignedIn<Text>, request: Request, id: Str) -> WarnedZones {
  now = Clock.now()
  database.read(request, state => {
    shown = error.found(state.warnings.get(id))
    WarnedZones { version: shown.versions.size, zones: warned_zones(state, shown, now) }
  })
}

fn warned_zones(state: State, shown: Warning, now: Moment) -> List<WarnedZone> {
  if not shown.is_live(now) { return [] }
  outline = shown.current().extent.outline
  state.zones.all().to_list().filter_map(((code, zone)) => {
    if outline.overlaps(zone.outline) { warned_zone(shown, code, zone, now) } else { none }
  })
}

fn warned_zone(shown: Warning, code: Text, zone: Zone, now: Moment) -> WarnedZone {
  standing = shown.standing(zone.office, code)
  WarnedZone {
    code,
    office: zone.office,
    status: match standing?.status {
      // A neighbor's zone has no standing only if a clock change revived the warning on a new map.
      none => if zone.office == shown.office { :home } else { :pending }
      some(:pending) => :pending
      some(:accepted) => :accepted
      some(:declined) => :declined
      some(:withdrawn) => :withdrawn
    },
    asked_in: standing?.asked_in,
    until: shown.covered_inside_until(code, zone, now),
  }
}
