// How a neighbor accepts, declines or withdraws its zones.
part of warning

// An answer as a forecaster gives it. `based_on` may be an earlier version, as long as nothing has
// been added in those zones since. So they aren't turned away because the warning shrank while they
// looked at it. Without `zones`, it's about their office's pending zones.
pub data Decision {
  based_on: Int,
  verdict: Verdict,
  zones: Set<Text>? = none,
  reason: Reason? = none,
  signed: Signature,
}

// The decision is about this zone.
spec fn Warning.is_answering(self, decision: Decision, zones: Zones, code: Text) -> Bool {
  if decision.zones is some(named) { return named.has(code) }
  @listed(decision.signed.office, code, zones.get(code))?.status == :pending
}

// The decision may be made about this zone.
spec fn Warning.takes(self, decision: Decision, zones: Zones, code: Text) -> Bool {
  @listed(decision.signed.office, code, zones.get(code)) is some(standing)
    and standing.asked_in <= decision.based_on <= @versions.size
    and match decision.verdict {
      :accepted => standing.status is not :accepted
      :declined => standing.status is :pending
      :withdrawn => standing.status is not :withdrawn
    }
}

// The decision is about some zone, and may be made about each one.
spec fn Warning.takes_all(self, decision: Decision, zones: Zones) -> Bool {
  (any code: Text { @is_answering(decision, zones, code) }) and every code: Text {
    if @is_answering(decision, zones, code) { @takes(decision, zones, code) }
  }
}

// The decision accepts some zone that isn't pending.
spec fn Warning.is_reversed_by(self, decision: Decision, zones: Zones) -> Bool {
  decision.verdict is :accepted and decision.zones is some(named) and any code in named {
    @listed(decision.signed.office, code, zones.get(code))?.status != :pending
  }
}

table may_answer(verdict: Verdict, status: ZoneStatus) -> Bool {
  _          | :pending                => true
  :accepted  | :declined or :withdrawn => true
  :withdrawn | :accepted or :declined  => true
  _          | _                       => false
}

fn Warning.reversals_by(self, office: Str) -> Int {
  @answers.count(answer => answer.is_reversal and answer.signed.office == office)
}

pub fn Warning.answer(edit self, decision: Decision, zones: Zones) {
  spec was = old self
  spec office = decision.signed.office
  spec is_live = was.is_live(decision.signed.at)
  spec reverses = was.is_reversed_by(decision, zones)
  spec reversals = was.answers.count(each => each.is_reversal and each.signed.office == office)
  claim succeeds
    == (is_live
      and (decision.verdict is not :withdrawn or decision.reason is not none)
      and (not reverses or (decision.reason is not none and reversals < 100))
      and was.takes_all(decision, zones))
  claim if fails { identical(self, old self) }

  // An office that a live warning is waiting for is never turned away from its latest version.
  claim if is_live
      and decision.verdict is not :withdrawn
      and decision.zones is none
      and (any code: Text {
        was.listed(office, code, zones.get(code))?.status == :pending
      })
      and decision.based_on == was.versions.size {
    succeeds
  }

  // The answer is recorded, with the zones that it answered.
  claim if succeeds {
    @versions == was.versions
      and @answers.last() is some(answer)
      and @answers == was.answers + [answer]
      and answer.version == decision.based_on
      and answer.verdict == decision.verdict
      and answer.signed == decision.signed
      and answer.reason == decision.reason
      and answer.is_reversal == reverses
      and answer.zones is not none
      and every code: Text {
        @names(answer, code) == was.is_answering(decision, zones, code)
      }
  }

  // Earlier answers are still about the same zones.
  claim @answered_codes.keys().first_items(was.answered_codes.size) == was.answered_codes.keys()

  // It settles those zones, and no others.
  claim if succeeds {
    every code: Text {
      (was.listed(office, code, zones.get(code)) is none) == (@standing(office, code) is none)
    }
  }

  claim if succeeds {
    every code: Text {
      if was.listed(office, code, zones.get(code)) is some(before) {
        @standing(office, code) is some(after)
          and after.asked_in == before.asked_in
          and if was.is_answering(decision, zones, code) {
            after.status.name == decision.verdict.name
          } else {
            after.status == before.status
          }
      }
    }
  }

  claim every other: ZoneId {
    other.office == office
      or @standing(other.office, other.code) == was.standing(other.office, other.code)
  }

  // Only a withdrawal takes the warning away from anyone.
  claim every spot: Spot {
    if was.is_in_effect(spot) and decision.verdict is not :withdrawn { @is_in_effect(spot) }
  }

  // A withdrawal ends it at once wherever no other zone could allow it.
  claim if succeeds and decision.verdict is :withdrawn {
    every spot: Spot {
      if not spot.zones.is_empty() and every zone in spot.zones {
        zone.office == office and was.is_answering(decision, zones, zone.code)
      } {
        not @is_in_effect(spot)
      }
    }
  }

  // It changes nothing outside the zones that it answered.
  claim every spot: Spot {
    if @is_in_effect(spot) != was.is_in_effect(spot) {
      any zone in spot.zones {
        zone.office == office and was.is_answering(decision, zones, zone.code)
      }
    }
  }

  // It takes effect somewhere new only by an acceptance, and within the version that they saw.
  claim every spot: Spot {
    if @is_in_effect(spot) and not was.is_in_effect(spot) {
      decision.verdict is :accepted
        and @versions.get(decision.based_on - 1) is some(seen)
        and seen.extent.covers(spot)
    }
  }

  // Accepting the current version puts all of it into effect in those zones.
  claim if succeeds and decision.verdict is :accepted and decision.based_on == @versions.size {
    every spot: Spot {
      every zone in spot.zones {
        if zone.office == office
            and was.is_answering(decision, zones, zone.code)
            and @current().extent.covers(spot) {
          @is_in_effect(spot)
        }
      }
    }
  }

  claim every code, zone in zones {
    if was.accounts_for_zone(code, zone) { @accounts_for_zone(code, zone) }
  }

  Decision { based_on, verdict, reason, signed, .. } = decision
  if verdict is :withdrawn and reason is none { fail Refusal.needs_reason }
  if not @is_live(signed.at) { fail Refusal.not_live }
  standings = @standings_in(signed.office, zones)
  answered = @check_zones(decision, zones, standings)
  is_reversal =
    verdict is :accepted and answered.any(code => standings[code].status is not :pending)
  prove is_reversal == reverses
  if is_reversal and reason is none { fail Refusal.needs_reason }
  if is_reversal and @reversals_by(signed.office) >= max_reversals {
    fail Refusal.too_many_reversals
  }

  @standings[signed.office] = settled(standings, answered, verdict.status())
  positions = Frozen.of(add_codes(edit @answered_codes, answered))
  answer = Answer { version: based_on, verdict, signed, zones: positions, reason, is_reversal }
  spec added = answer
  @answers.push(answer)

  prove adds_answer(was, self, added, answered)
  prove every zone: ZoneId {
    every spot: Spot {
      @is_granted_in(zone, spot) == grants_after(was, added, answered, zone, spot)
    }
  } by {
    grant_after_answer(was, self, added, answered, zone, spot)
  }
}

// Returns the zones that a decision is about, or fails unless it may be made about them all.
fn Warning.check_zones(
  self,
  decision: Decision,
  zones: Zones,
  standings: Map<Text, Standing>,
) -> Set<Text> {
  proved require every code: Text {
    standings.get(code) == @listed(decision.signed.office, code, zones.get(code))
  }

  claim succeeds == @takes_all(decision, zones)
  claim if succeeds {
    every code: Text { result.has(code) == @is_answering(decision, zones, code) }
  }

  if standings.is_empty() { fail Refusal.no_spillover }
  answered = decision.zones else Set.of(pending_zones(standings))
  prove every code: Text { answered.has(code) == @is_answering(decision, zones, code) }
  if answered.is_empty() { fail Refusal.already_answered }
  prove @is_answering(decision, zones, answered.key_at(0))
  if not answered.all(code => standings.has(code)) { fail Refusal.no_spillover }
  if not answered.all(code => may_answer(decision.verdict, standings[code].status)) {
    fail Refusal.already_answered
  }

  if not answered.all(code => standings[code].asked_in <= decision.based_on <= @versions.size) {
    fail Refusal.stale_version
  }

  answered
}

fn settled(
  standings: Map<Text, Standing>,
  answered: Set<Text>,
  status: ZoneStatus,
) -> Map<Text, Standing> {
  claim every code: Text {
    result.get(code) == standings.get(code)
      .map(was => if answered.has(code) { Standing { ..was, status } } else { was })
  }

  var now = Map<Text, Standing>()
  for code, was in standings {
    now[code] = if answered.has(code) { Standing { ..was, status } } else { was }
  }

  now
}

// Returns the positions that the `added` codes now have.
fn add_codes(edit codes: Set<Text>, added: Set<Text>) -> Set<Int> {
  claim codes.size >= (old codes).size
    and codes.keys().first_items((old codes).size) == (old codes).keys()
  claim keeps_positions(old codes, codes)
  claim every at in result { 0 <= at < codes.size }
  claim every code: Text {
    added.has(code) == (codes.position(code) is some(at) and result.has(at))
  }

  for code in added { codes.add(code) }
  Set.of(added.filter_map(code => codes.position(code)))
}

// The answer lists this code.
pub spec fn Warning.names(self, answer: Answer, code: Text) -> Bool {
  answer.zones is some(zones) and @answered_codes.position(code) is some(at) and zones.has(at)
}

// Returns the latest version that the office has accepted, for any of its zones.
pub fn Warning.last_accepted_by(self, office: Str) -> Int? {
  accepted = @answers.filter_map(answer => {
    if answer.verdict is :accepted and answer.signed.office == office {
      answer.version
    } else {
      none
    }
  })

  accepted.max()
}
