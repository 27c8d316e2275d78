// How one more answer or version changes what a zone has granted.
part of warning

// `now` is `was` with one more answer, which is about just the `answered` zones.
spec fn adds_answer(was: Warning, now: Warning, answer: Answer, answered: Set<Text>) -> Bool {
  now.office == was.office
    and identical(now.versions, was.versions)
    and identical(now.answers, was.answers + [answer])
    and answer.zones is not none
    and (every code: Text { now.names(answer, code) == answered.has(code) })
    and keeps_positions(was.answered_codes, now.answered_codes)
}

spec fn keeps_positions(was: Set<Text>, now: Set<Text>) -> Bool {
  every code: Text {
    if was.position(code) is some(at) {
      now.position(code) == at
    } else {
      (now.position(code) else was.size) >= was.size
    }
  }
}

// The zone grants the spot once the answer has been added.
spec fn grants_after(
  was: Warning,
  answer: Answer,
  answered: Set<Text>,
  zone: ZoneId,
  spot: Spot,
) -> Bool {
  if answer.signed.office != zone.office or not answered.has(zone.code) {
    return was.is_granted_in(zone, spot)
  }

  match answer.verdict {
    :accepted => was.is_granted_in(zone, spot) or was.has_kept(answer.version, spot)
    :declined => was.is_granted_in(zone, spot)
    :withdrawn => false
  }
}

proof fn grant_after_answer(
  was: Warning,
  now: Warning,
  answer: Answer,
  answered: Set<Text>,
  zone: ZoneId,
  spot: Spot,
) {
  require adds_answer(was, now, answer, answered)
  claim now.is_granted_in(zone, spot) == grants_after(was, answer, answered, zone, spot)
}

proof fn grant_after_version(was: Warning, now: Warning, zone: ZoneId, spot: Spot) {
  require identical(now.answers, was.answers), identical(now.answered_codes, was.answered_codes)
  require now.versions == was.versions + [now.current()]
  claim now.is_granted_in(zone, spot)
    == (was.is_granted_in(zone, spot) and now.current().extent.covers(spot))
}

// What a zone's standing has to be in a next version that reaches into it.
spec fn Warning.is_next(self, standing: Standing?, extent: Extent, code: Text, zone: Zone) -> Bool {
  was = @current().extent
  is_kept =
    extent.expires <= was.expires and was.outline.contains_overlap(extent.outline, zone.outline)
  if is_kept and @has_spillover_into(zone.office) {
    return standing == @standing(zone.office, code)
  }

  standing is some(asked) and asked.asked_in == @versions.size + 1 and asked.status is :pending
}

// `now` is `was` with one more version, whose standings are as they have to be.
spec fn adds_version(was: Warning, now: Warning, zones: Zones) -> Bool {
  now.office == was.office
    and not was.is_canceled()
    and identical(now.answers, was.answers)
    and identical(now.answered_codes, was.answered_codes)
    and now.versions == was.versions + [now.current()]
    and every code, zone in zones {
      if zone.office != was.office and now.current().extent.outline.overlaps(zone.outline) {
        was.is_next(look_up(now.standings, zone.office, code), now.current().extent, code, zone)
      }
    }
}

proof fn version_accounts_for_zones(was: Warning, now: Warning, zones: Zones) {
  require adds_version(was, now, zones)
  claim every code, zone in zones {
    if was.accounts_for_zone(code, zone) { now.accounts_for_zone(code, zone) }
  }

  prove every code, zone in zones {
    if was.accounts_for_zone(code, zone) { now.accounts_for_zone(code, zone) }
  } by {
    version_accounts_for_zone(was, now, zones, code, zone)
  }
}

proof fn version_accounts_for_zone(
  was: Warning,
  now: Warning,
  zones: Zones,
  code: Text,
  zone: Frozen<Zone>,
) {
  require adds_version(was, now, zones),
    zones.get(code) == some(zone),
    was.accounts_for_zone(code, zone)
  claim now.accounts_for_zone(code, zone)

  extent = now.current().extent
  prove every spot: Spot {
    if zone.office != was.office and zone.outline.surrounds(spot.place) and extent.covers(spot) {
      now.accounts_for_spot(code, zone, spot)
    }
  } by {
    grant_after_version(was, now, ZoneId { office: zone.office, code }, spot)
  }
}
