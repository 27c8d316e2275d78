// The route that shows a warning's whole record, to anyone who's signed in.
import error
import json { Json }
import server/http { Request, SignedIn }
import server/verbs { Verbs }
import ./geometry { Point }
import ./state { database }
import ./warning { Action, Answer, Signature, Verdict, Warning }

pub fn add_routes(edit router: http.Router<Text>) { router.read("GET /warnings/:id/history", show) }

data Signer { id: Text, name: Text, office: Text }

// `asks` has the offices whose answer this version called for.
data VersionJson {
  version: Int,
  action: Action,
  at: Moment,
  by: Signer,
  reason: Text?,
  outline: List<Point>,
  expires: Moment,
  adds_ground: Bool,
  adds_time: Bool,
  asks: List<Text>,
}

data AnswerJson { based_on: Int, verdict: Verdict, at: Moment, by: Signer }

data History is Json { versions: List<VersionJson>, answers: List<AnswerJson> }

fn show(_: SignedIn<Text>, request: Request, id: Str) -> History {
  database.read(request, state => {
    shown = error.found(state.warnings.get(id))
    History {
      versions: List.filled_by(shown.versions.size, at => version_json(shown, at)),
      answers: shown.answers.map(answer => answer_json(answer)),
    }
  })
}

fn signer(signed: Signature) -> Signer {
  Signer { id: signed.user_id, name: signed.name, office: signed.office }
}

fn version_json(shown: Warning, at: Size) -> VersionJson {
  version = shown.versions[at]
  extent = version.extent
  before = shown.versions.get(at - 1)?.extent
  VersionJson {
    version: at + 1,
    action: version.action,
    at: version.signed.at,
    by: signer(version.signed),
    reason: version.reason,
    outline: extent.outline.corners,
    expires: extent.expires,
    adds_ground: before is some(was) and not was.outline.contains(extent.outline),
    adds_time: before is some(was) and extent.expires > was.expires,
    asks: version.spillovers.filter(each => each.asked_in == at + 1).map(each => each.office),
  }
}

fn answer_json(answer: Answer) -> AnswerJson {
  AnswerJson {
    based_on: answer.version,
    verdict: answer.verdict,
    at: answer.signed.at,
    by: signer(answer.signed),
  }
}
