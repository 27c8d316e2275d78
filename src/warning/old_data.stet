// This is only for warnings that were saved before zones were asked separately.
//
// Such a warning asked each office as a whole, so it has a spillover but no `standings` for that
// office, until the office answers or the warning is revised. spillovers.stet falls back on the
// `old_` functions for an office that has no standings. In a newer warning, such an office has no
// spillover either, so they find nothing.
part of warning

spec fn Answer.settles(self, spillover: Spillover) -> Bool {
  @signed.office == spillover.office and @version >= spillover.asked_in
}

// The office's last answer since it was asked is the status of all its zones.
fn Warning.old_standing_of(self, spillover: Spillover) -> Standing {
  claim result.asked_in == spillover.asked_in
  claim (result.status is :pending) == every answer in @answers { not answer.settles(spillover) }
  claim result.status is :pending or any answer in @answers {
    answer.settles(spillover) and answer.verdict.name == result.status.name
  }

  settling = @answers.last_where(answer => {
    answer.version >= spillover.asked_in and answer.signed.office == spillover.office
  })

  Standing { asked_in: spillover.asked_in, status: settling?.verdict.status() else :pending }
}

fn Warning.old_standing(self, office: Str) -> Standing? {
  @old_standing_of(try @spillover_into(office))
}

// It didn't save which zones it reaches into, so these two go by the map.
spec fn Warning.old_listed(self, office: Text, zone: Frozen<Zone>?) -> Standing? {
  is_reached =
    zone is some(own) and own.office == office and @current().extent.outline.overlaps(own.outline)
  if is_reached { @old_standing(office) } else { none }
}

fn Warning.old_standings_in(self, office: Str, zones: Zones) -> Map<Text, Standing> {
  claim every code: Text { result.get(code) == @old_listed(office, zones.get(code)) }

  whole = @old_standing(office) else return Map()
  var standings = Map<Text, Standing>()
  for code, zone in zones {
    if zone.office == office and @current().extent.outline.overlaps(zone.outline) {
      standings[code] = whole
    }
  }

  standings
}

// With no standings, an office's zones all go by its first spillover, so it mustn't have another.
spec fn Warning.has_one_spillover(self, office: Text) -> Bool {
  every spillover in @current().spillovers {
    if spillover.office == office {
      @spillover_into(office) is some(first) and first == spillover
    }
  }
}
