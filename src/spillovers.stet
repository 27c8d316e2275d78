// The routes by which an office finds and answers the warnings that reach into its zones.
import error
import format { Flat }
import json { Json }
import server/http { Request, Response, SignedIn }
import server/verbs { Verbs }
import ./access
import ./changes
import ./reads
import ./replies { WarningJson, warning_json }
import ./state { State }
import ./warning { Decision, pending_zones, Reason, Verdict, Warning }
import ./zone { Zones }

pub fn add_routes(edit router: http.Router<Text>) {
  router.read("GET /spillovers", list_pending)
  router.write("POST /warnings/:id/accept", accept)
  router.write("POST /warnings/:id/decline", decline)
  router.write("POST /warnings/:id/withdraw", withdraw)
}

// `waiting` has the codes of the caller's pending zones.
data Waiting { warning: Flat<WarningJson>, waiting: List<Text> }

// This isn't sent in pages, where a revision could move a warning past the cursor unseen.
data Pending is Json { warnings: List<Waiting> }

fn list_pending(caller: SignedIn<Text>, request: Request) -> Response {
  now = Clock.now()
  reads.respond(request, state => {
    Pending { warnings: waiting_for(state, access.forecaster(state, caller.id).office, now) }
  })
}

// Returns the live warnings that are waiting for the office, soonest to expire first.
fn waiting_for(state: State, office: Str, now: Moment) -> List<Waiting> {
  claim every id: Text {
    every code: Text {
      if state.warnings.row(id) is some(row)
          and row.is_live(now)
          and row.listed(office, code, state.zones.row(code))?.status == :pending {
        any listed in result { listed.warning.value.id == id and listed.waiting.has(code) }
      }
    }
  }

  claim every listed in result {
    state.warnings.row(listed.warning.value.id) is some(row)
      and row.is_live(now)
      and listed.warning.value == warning_json(listed.warning.value.id, row, now)
      and not listed.waiting.is_empty()
      and listed.waiting.is_sorted()
      and every code in listed.waiting {
        row.listed(office, code, state.zones.row(code))?.status == :pending
      }
  }

  own = state.zones.all().to_map().filter((_, zone) => zone.office == office)
  prove every code: Text {
    own.get(code)
      == if state.zones.row(code)?.office == office { state.zones.row(code) } else { none }
  }

  state.pick_live(now, (id, live) => {
    waiting = zones_waiting(live, office, own)
    if waiting.is_empty() { return none }
    Waiting { warning: Flat(warning_json(id, live, now)), waiting }
  })
}

fn zones_waiting(live: Warning, office: Str, zones: Zones) -> List<Text> {
  claim result.is_sorted()
  claim every code: Text {
    result.has(code) == (live.listed(office, code, zones.get(code))?.status == :pending)
  }

  pending_zones(live.standings_in(office, zones)).sorted()
}

// `based_on` is the version that the forecaster was looking at.
data NewAnswer is Json { based_on: Int, zones: List<Text>?, reason: Reason? }

fn accept(caller: SignedIn<Text>, request: Request, id: Str, sent: NewAnswer) -> Response {
  give_answer(caller, request, id, sent, :accepted)
}

fn decline(caller: SignedIn<Text>, request: Request, id: Str, sent: NewAnswer) -> Response {
  give_answer(caller, request, id, sent, :declined)
}

fn withdraw(caller: SignedIn<Text>, request: Request, id: Str, sent: NewAnswer) -> Response {
  _ = error.check_field("zones", sent.zones, "is needed")
  give_answer(caller, request, id, sent, :withdrawn)
}

fn read_zones(codes: [Text]) -> Set<Text> {
  named = Set.of(codes)
  error.check_field(
    "zones",
    if named.is_empty() or named.size < codes.size { none } else { some(named) },
    "must have at least one code, and none twice",
  )
}

fn give_answer(
  caller: SignedIn<Text>,
  request: Request,
  id: Str,
  sent: NewAnswer,
  verdict: Verdict,
) -> Response {
  zones = sent.zones.map(codes => read_zones(codes))

  // A full desk can only get so many answers, since reversals are limited, and it takes no version
  // that asks for more. Without its key, a late repeat could undo an answer that came after it.
  changes.write_even_if_full(request, caller, id, needs_key: true, (found, signed, state) => {
    decision = Decision { based_on: sent.based_on, verdict, zones, reason: sent.reason, signed }
    found.answer(decision, state.zones.all().to_map())
  })
}
