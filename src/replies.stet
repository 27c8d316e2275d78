// How warnings and refusals are shown to clients.
import error
import json { Json }
import ./geometry { max_corners, Point }
import ./warning { max_reversals, max_versions, Refusal, Spillover, Warning }

type WarningStatus = live | expired | canceled

fn status(shown: Warning, now: Moment) -> WarningStatus {
  if shown.is_canceled() { :canceled } else if shown.is_live(now) { :live } else { :expired }
}

type SpilloverStatus = pending | accepted | declined | withdrawn | mixed

// `last_accepted` is the latest version that was accepted for any zone. None of it may be left.
data SpilloverJson { office: Text, status: SpilloverStatus, asked_in: Int, last_accepted: Int? }

fn spillover_json(shown: Warning, spillover: Spillover) -> SpilloverJson {
  SpilloverJson {
    office: spillover.office,
    status: match shown.status_of(spillover) {
      none => :mixed
      some(:pending) => :pending
      some(:accepted) => :accepted
      some(:declined) => :declined
      some(:withdrawn) => :withdrawn
    },
    asked_in: spillover.asked_in,
    last_accepted: shown.last_accepted_by(spillover.office),
  }
}

pub data WarningJson is Json {
  id: Text,
  office: Text,
  hazard: Text,
  status: WarningStatus,
  version: Int,
  outline: List<Point>,
  expires: Moment,
  spillovers: List<SpilloverJson>,
}

pub fn warning_json(id: Str, shown: Warning, now: Moment) -> WarningJson {
  // A forecaster answers about the version number that's shown, so the rest has to be that version.
  claim result.id == id and result.office == shown.office and result.hazard == shown.hazard
  claim result.version == shown.versions.size
  claim result.outline == shown.current().extent.outline.corners
    and result.expires == shown.current().extent.expires
  claim (result.status is :live) == shown.is_live(now)
    and (result.status is :canceled) == shown.is_canceled()

  // Each spillover is shown, with its status.
  claim result.spillovers.size == shown.current().spillovers.size
  claim every at, entry in result.spillovers {
    shown.current().spillovers.get(at) is some(spillover)
      and entry.office == spillover.office
      and entry.asked_in == spillover.asked_in
      and entry.status.name == (shown.status_of(spillover)?.name else "mixed")
  }

  extent = shown.current().extent
  WarningJson {
    id,
    office: shown.office,
    hazard: shown.hazard,
    status: status(shown, now),
    version: shown.versions.size,
    outline: extent.outline.corners,
    expires: extent.expires,
    spillovers: shown.current().spillovers.map(spillover => spillover_json(shown, spillover)),
  }
}

pub fn refusal_error(refusal: Refusal) -> error.Error {
  code: error.Sentence = "{refusal}"
  match refusal {
    :expires_in_past => error.bad_request("It has to expire in the future.", code)
    :other_office => error.forbidden("Only the office that issued it may revise it.", code)
    :not_live => error.conflict("It has expired or been canceled.", code)
    :stale_version => error.conflict("That isn't the latest version. Look at it again.", code)
    :too_many_versions => error.conflict("It has {max_versions} versions. Issue a new one.", code)
    :adds_ground => error.conflict("That adds ground, which takes an extension.", code)
    :adds_time => error.conflict("That adds time, which takes an extension.", code)
    :adds_nothing => error.conflict("That adds no ground or time, so send it as an update.", code)
    :nothing_left => error.conflict("That cut leaves no area, or is too thin to draw.", code)
    :too_many_corners => error.conflict("That cut leaves more than {max_corners} corners.", code)
    :needs_reason =>
      error.bad_request("An extension, a reversal or a withdrawal needs a reason.", code)
    :no_spillover =>
      error.forbidden("It has no spillover into that zone, or into your office's.", code)
    :already_answered => error.conflict("Your office has already answered.", code)
    :too_many_reversals => error.conflict("Your office has had {max_reversals} reversals.", code)
  }
}
