// Zones, and which offices an outline reaches.
import ./geometry { Place, Polygon }

pub data Zone { office: Text, outline: Polygon }

// Returns each office but `home` that has a zone which the outline reaches into. An outline that
// only touches a zone's border doesn't reach into it.
pub fn neighbors_reached(zones: [Frozen<Zone>], home: Str, outline: Polygon) -> List<Text> {
  claim not result.has(home)
  claim every zone in zones {
    every place: Place {
      if zone.office != home and zone.outline.surrounds(place) and outline.has(place) {
        result.has(zone.office)
      }
    }
  }

  var offices = List<Text>()
  for zone in zones {
    if zone.office != home and outline.overlaps(zone.outline) { offices.push_unique(zone.office) }
  }

  offices
}

// `outline` has no ground in this office's zones that `was` didn't.
pub spec fn gains_no_ground(
  zones: [Frozen<Zone>],
  office: Text,
  was: Polygon,
  outline: Polygon,
) -> Bool {
  every zone in zones {
    every place: Place {
      if zone.office == office and outline.has(place) and zone.outline.has(place) { was.has(place) }
    }
  }
}

// Returns the offices in whose zones `outline` has ground that `was` didn't.
pub fn offices_gaining_ground(zones: [Frozen<Zone>], was: Polygon, outline: Polygon) -> Set<Text> {
  claim every zone in zones {
    every place: Place {
      if zone.outline.surrounds(place) and outline.has(place) and not was.has(place) {
        result.has(zone.office)
      }
    }
  }

  claim every office in result { not gains_no_ground(zones, office, was, outline) }

  var offices = Set<Text>()
  if was.contains(outline) { return offices }
  for zone in zones {
    if offices.has(zone.office) or not outline.overlaps(zone.outline) { continue }
    if not was.contains_overlap(outline, zone.outline) { offices.add(zone.office) }
  }

  offices
}
