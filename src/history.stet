// The route that shows a warning's record, whole or a version at a time, to anyone who's signed in.
import error
import json { Json }
import server/http { Request, Response, SignedIn }
import server/verbs { Verbs }
import ./geometry { Place, Point }
import ./reads
import ./warning { Action, Answer, Signature, Spot, Verdict, Warning }

pub fn add_routes(edit router: http.Router<Text>) { router.read("GET /warnings/:id/history", show) }

data Signer { id: Text, name: Text, office: Text }

// `asks` has the offices whose answer this version called for.
data VersionJson {
  version: Int,
  action: Action,
  at: Moment,
  by: Signer,
  reason: Text?,
  outline: List<Point>,
  expires: Moment,
  adds_ground: Bool,
  adds_time: Bool,
  asks: List<Text>,
}

// An answer that was saved before zones were asked separately has no `zones`.
data AnswerJson {
  based_on: Int,
  verdict: Verdict,
  at: Moment,
  by: Signer,
  reason: Text?,
  zones: List<Text>?,
}

data History is Json { versions: List<VersionJson>, answers: List<AnswerJson> }

// It's text, so that a number that's too large for an Int gets 404 like any other that's too large.
type Numeral = Text
  where it.bytes.all(byte => byte.is_digit()) and it.bytes.any(byte => byte != '0'),
    "must be a whole number from 1"

data VersionQuery { version: Numeral? }
VersionQuery is http.Query { null_is_none = false }

fn show(_: SignedIn<Text>, request: Request, id: Str, query: VersionQuery) -> Response {
  reads.respond(request, state => {
    shown = error.found(state.warnings.get(id))
    numeral = query.version else return history_of(shown)
    error.found(history_at(shown, error.found(numeral.to_int())))
  })
}

spec fn Signer.shows(self, signed: Signature) -> Bool {
  @id == signed.user_id and @name == signed.name and @office == signed.office
}

spec fn AnswerJson.shows_zones(self, shown: Warning, answer: Answer) -> Bool {
  if answer.zones is none { return @zones is none }
  @zones is some(codes)
    and codes.is_sorted()
    and every code: Text { codes.has(code) == shown.names(answer, code) }
}

fn history_of(shown: Warning) -> History {
  // Every version and answer is there, in order, as it was recorded.
  claim result.versions.size == shown.versions.size and result.answers.size == shown.answers.size
  claim every at, entry in result.versions {
    shown.versions.get(at) is some(version)
      and entry.version == at + 1
      and entry.action == version.action
      and entry.at == version.signed.at
      and entry.by.shows(version.signed)
      and entry.reason == version.reason
      and entry.outline == version.extent.outline.corners
      and entry.expires == version.extent.expires
  }

  claim every at, entry in result.answers {
    shown.answers.get(at) is some(answer)
      and entry.based_on == answer.version
      and entry.verdict == answer.verdict
      and entry.at == answer.signed.at
      and entry.by.shows(answer.signed)
      and entry.reason == answer.reason
      and entry.shows_zones(shown, answer)
  }

  // Each answer belongs to some version, so `history_at` leaves none out.
  claim every entry in result.answers { 1 <= entry.based_on <= result.versions.size }

  // It says just which versions added ground or time, and whom each asked.
  claim every at, entry in result.versions {
    entry.adds_ground
      == (at > 0 and any place: Place {
        shown.versions[at].extent.outline.has(place)
          and not shown.versions[at - 1].extent.outline.has(place)
      })
  }

  claim every at, entry in result.versions {
    entry.adds_time == (at > 0 and entry.expires > result.versions[at - 1].expires)
  }

  claim every at, entry in result.versions {
    every office: Text {
      entry.asks.has(office) == shown.asks_office_in_version(office, at + 1)
    }
  }

  // Nothing is extended silently. Whatever a version added, the reader sees an extension and why.
  claim every at, entry in result.versions {
    every spot: Spot {
      if at > 0
          and shown.versions[at].extent.covers(spot)
          and not shown.versions[at - 1].extent.covers(spot) {
        entry.action is :extension
          and entry.reason is not none
          and (entry.adds_ground or entry.adds_time)
      }
    }
  }

  History {
    versions: List.filled_by(shown.versions.size, at => version_json(shown, at)),
    answers: shown.answers.map(answer => answer_json(shown, answer)),
  }
}

// Returns one version and the answers that were based on it, or none if there's no such version.
fn history_at(shown: Warning, number: Int) -> History? {
  claim (result is not none) == (1 <= number <= shown.versions.size)
  claim if result is some(part) and history_of(shown) returns whole {
    part.versions == [whole.versions[number - 1]]
      and part.answers == whole.answers.filter(entry => entry.based_on == number)
  }

  if not (1 <= number <= shown.versions.size) { return none }
  answers = shown.answers.filter(answer => answer.version == number)
  History {
    versions: [version_json(shown, number - 1)],
    answers: answers.map(answer => answer_json(shown, answer)),
  }
}

fn signer(signed: Signature) -> Signer {
  Signer { id: signed.user_id, name: signed.name, office: signed.office }
}

fn version_json(shown: Warning, at: Size) -> VersionJson {
  version = shown.versions[at]
  extent = version.extent
  before = shown.versions.get(at - 1)?.extent
  VersionJson {
    version: at + 1,
    action: version.action,
    at: version.signed.at,
    by: signer(version.signed),
    reason: version.reason,
    outline: extent.outline.corners,
    expires: extent.expires,
    adds_ground: before is some(was) and not was.outline.contains(extent.outline),
    adds_time: before is some(was) and extent.expires > was.expires,
    asks: version.spillovers.filter(each => each.asked_in == at + 1).map(each => each.office),
  }
}

fn answer_json(shown: Warning, answer: Answer) -> AnswerJson {
  AnswerJson {
    based_on: answer.version,
    verdict: answer.verdict,
    at: answer.signed.at,
    by: signer(answer.signed),
    reason: answer.reason,
    zones: answer.zones.map(
      zones => zones.map(at => copy shown.answered_codes.key_at(at)).sorted()
    ),
  }
}
