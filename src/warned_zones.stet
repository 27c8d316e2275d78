// The route that lists the zones which a warning reaches into, to anyone who's signed in.
import error
import json { Json }
import server/http { Request, Response, SignedIn }
import server/verbs { Verbs }
import ./geometry { Place }
import ./reads
import ./state { State }
import ./warning { Warning }
import ./zone { Zone }

pub fn add_routes(edit router: http.Router<Text>) { router.read("GET /warnings/:id/zones", show) }

type WarnedZoneStatus = home | pending | accepted | declined | withdrawn

// `until` is when the warning ends inside the zone, if it's in effect anywhere there.
data WarnedZone {
  code: Text,
  office: Text,
  status: WarnedZoneStatus,
  asked_in: Int?,
  until: Moment?,
}

data WarnedZones is Json { version: Int, zones: List<WarnedZone> }

fn show(_: SignedIn<Text>, request: Request, id: Str) -> Response {
  now = Clock.now()
  reads.respond(request, state => {
    shown = error.found(state.warnings.get(id))
    WarnedZones { version: shown.versions.size, zones: warned_zones(state, shown, now) }
  })
}

fn warned_zones(state: State, shown: Warning, now: Moment) -> List<WarnedZone> {
  claim shown.is_live(now) or result.is_empty()
  claim every entry in result {
    state.zones.row(entry.code) is some(zone)
      and shown.current().extent.outline.overlaps(zone.outline)
      and entry == warned_zone(shown, entry.code, zone, now)
  }

  // No zone is left out, however little of it the warning has.
  claim every code: Text {
    every place: Place {
      if shown.is_live(now)
          and state.zones.row(code) is some(zone)
          and zone.outline.surrounds(place)
          and shown.current().extent.outline.has(place) {
        any entry in result { entry.code == code }
      }
    }
  }

  if not shown.is_live(now) { return [] }
  outline = shown.current().extent.outline
  state.zones.all().to_list().filter_map(((code, zone)) => {
    if outline.overlaps(zone.outline) { warned_zone(shown, code, zone, now) } else { none }
  })
}

fn warned_zone(shown: Warning, code: Text, zone: Zone, now: Moment) -> WarnedZone {
  claim result.code == code and result.office == zone.office
  claim (result.status is :home) == (zone.office == shown.office)
  claim if shown.standing(zone.office, code) is some(asked) {
    result.status.name == asked.status.name and result.asked_in == asked.asked_in
  }

  // It has `until` just when some place inside it is covered, and that's when each such place ends.
  claim (result.until is not none)
    == any place: Place { shown.is_in_effect_inside(code, zone, place, now) }
  claim every place: Place {
    if result.until is some(until) and shown.is_in_effect_inside(code, zone, place, now) {
      every time: Moment {
        (time < until) == shown.is_in_effect_inside(code, zone, place, time)
      }
    }
  }

  standing = shown.standing(zone.office, code)
  WarnedZone {
    code,
    office: zone.office,
    status: match standing?.status {
      // A neighbor's zone has no standing only if a clock change revived the warning on a new map.
      none => if zone.office == shown.office { :home } else { :pending }
      some(:pending) => :pending
      some(:accepted) => :accepted
      some(:declined) => :declined
      some(:withdrawn) => :withdrawn
    },
    asked_in: standing?.asked_in,
    until: shown.covered_inside_until(code, zone, now),
  }
}
