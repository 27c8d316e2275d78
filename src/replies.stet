// How warnings and refusals are shown to clients.
import error
import json { Json }
import ./geometry { Point }
import ./warning { Refusal, Warning }

type Status = live | expired

pub data WarningJson is Json {
  id: Text,
  office: Text,
  hazard: Text,
  status: Status,
  version: Int,
  outline: List<Point>,
  expires: Moment,
}

pub fn warning_json(id: Str, shown: Warning, now: Moment) -> WarningJson {
  extent = shown.current().extent
  WarningJson {
    id,
    office: shown.office,
    hazard: shown.hazard,
    status: if shown.is_live(now) { :live } else { :expired },
    version: shown.versions.size,
    outline: extent.outline.corners,
    expires: extent.expires,
  }
}

pub fn refusal_error(refusal: Refusal) -> error.Error {
  match refusal {
    :expires_in_past => error.bad_request("It has to expire in the future.", code: "{refusal}")
  }
}
