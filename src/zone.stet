// Zones, and how answers name them.
import ./geometry { Polygon }

pub data Zone { office: Text, outline: Polygon }

// The map, by the zones' codes.
pub type Zones = Map<Text, Frozen<Zone>>

// A code alone isn't enough, since an answer doesn't go with a zone that's given to another office.
pub data ZoneId { office: Text, code: Text }
