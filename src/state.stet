// The stored data, and the rules that every change to it has to follow. Rows are kept in memory,
// and each change is synced to disk before its response is sent.
import bytes
import error
import server/saved_state { Tx }
import server/store
import ./geometry { Place, Point, Polygon }
import ./names { Name }
import ./room { large_bytes }
import ./warning { Signature, Warning }
import ./zone { Zone, ZoneId }

// The sign-in role of administrators, whose tokens come from a setting.
pub const admin_role = 2

// This allows nothing by itself. But on a crowded desk, the store refuses new idempotency keys from
// a busy caller who has no role.
pub const user_role = 1

pub data Office { name: Name }

pub type Role = reader | forecaster(office: Text)

pub data User { name: Name, role: Role, token_hash: Text }

pub data UserIndexes { token_hash: store.Index<Text> }

pub UserIndexes is store.Indexes<Text, User> {
  fn add_keys(edit self, _id: Text, user: User) { @token_hash.add_unique(user.token_hash) }
}

// `large` has the large warnings by size, and `large_until` by expiration and then size.
pub data WarningIndexes {
  live_until: store.Index<Moment>,
  large: store.Index<Int>,
  large_until: store.Index<(Moment, Int)>,
}

pub WarningIndexes is store.Indexes<Text, Frozen<Warning>> {
  fn add_keys(edit self, _id: Text, row: Frozen<Warning>) {
    size = bytes.memory_size(row) else panic("a warning can be measured")
    if size > large_bytes { @large.add(size) }
    if row.is_canceled() { return }
    expires = row.current().extent.expires
    @live_until.add(expires)
    if size > large_bytes { @large_until.add((expires, size)) }
  }
}

// Offices and zones are kept by their codes, and users and warnings by random ids.
//
// Zones and warnings are Frozen so that the store doesn't pack them. Unpacking one tests its
// polygons again, which made a walk over a large table twenty times slower.
pub type State {
  pub offices: store.Table<Text, Office> = store.Table(),
  pub users: store.Table<Text, User, store.InMemory, UserIndexes> = store.Table(),
  pub zones: store.Table<Text, Frozen<Zone>> = store.Table(),
  pub warnings: store.Table<Text, Frozen<Warning>, store.InMemory, WarningIndexes> = store.Table(),
}

pub State is store.Tables

pub const database = saved_state.Database<State>.new()

pub fn State.overlaps_another_zone(self, code: Str, outline: Polygon) -> Bool {
  claim result
    == any (other, zone) in @zones.entries() { other != code and outline.overlaps(zone.outline) }

  // Not even a sliver of another zone is missed.
  claim every (other, zone) in @zones.entries() {
    every place: Place {
      if other != code
          and zone.outline.has(place)
          and outline.has(place)
          and (zone.outline.surrounds(place) or outline.surrounds(place)) {
        result
      }
    }
  }

  @zones.all().to_list().any(((other, zone)) => other != code and outline.overlaps(zone.outline))
}

// Returns the zones that have this point. A zone includes its border.
pub fn State.zones_at(self, point: Point) -> List<ZoneId> {
  claim every id: ZoneId {
    result.has(id)
      == (@zones.row(id.code) is some(zone)
        and zone.office == id.office
        and zone.outline.covers(point))
  }

  @zones.all().to_list().filter_map(((code, zone)) => {
    if zone.outline.covers(point) { ZoneId { office: zone.office, code } } else { none }
  })
}

// Returns what `pick` makes of the live warnings and their ids, soonest to expire first. It doesn't
// list them first, since a flood's list would take more memory than a crowded desk has free.
pub fn State.pick_live<T: Owned>(self, now: Moment, pick: pure fn(Text, Warning) -> T?) -> List<T> {
  claim every item in result {
    any id: Text {
      @warnings.row(id) is some(row) and row.is_live(now) and identical(pick(id, row), some(item))
    }
  }

  claim every id: Text {
    if @warnings.row(id) is some(row) and row.is_live(now) and pick(id, row) is some(picked) {
      any item in result { identical(item, picked) }
    }
  }

  var items = List<T>()
  for row in @warnings.all_by(it => it.live_until).after(now) {
    invariant every item in items {
      any id: Text {
        @warnings.row(id) is some(live)
          and live.is_live(now)
          and identical(pick(id, live), some(item))
      }
    }

    invariant every id: Text {
      if @warnings.row(id) is some(live) and live.is_live(now) and pick(id, live) is some(picked) {
        _rest.rows_left().has(id) or any item in items { identical(item, picked) }
      }
    }

    item = pick(row.key(), row.value()) else continue

    // This names the id that the first invariant needs, which otherwise takes a long search.
    prove @warnings.row(row.key()) is some(live)
      and live.is_live(now)
      and identical(pick(row.key(), live), some(item))
    items.push(item)
  }

  items
}

pub fn State.has_live_warning_in(self, zone: Frozen<Zone>?, now: Moment) -> Bool {
  // A zone that may be changed has no place that's in any live warning.
  claim every id: Text {
    every place: Place {
      if zone is some(changed)
          and changed.outline.has(place)
          and @warnings.row(id) is some(row)
          and row.is_live(now)
          and row.current().extent.outline.has(place) {
        result
      }
    }
  }

  outline = zone?.outline else return false
  for row in @warnings.all_by(it => it.live_until).after(now) {
    invariant every id: Text {
      if @warnings.row(id) is some(live) and live.is_live(now) {
        _rest.rows_left().has(id) or not live.current().extent.outline.meets(outline)
      }
    }

    if row.value().current().extent.outline.meets(outline) { return true }
  }

  false
}

// No zone has a place that's inside another.
spec fn State.has_zones_apart(self) -> Bool {
  every code: Text {
    every other_code: Text {
      if code != other_code
          and @zones.row(code) is some(zone)
          and @zones.row(other_code) is some(other) {
        every place: Place {
          not zone.outline.surrounds(place) or not other.outline.has(place)
        }
      }
    }
  }
}

// So what's said of a place inside a zone is what a reader is told about a point there.
pub proof fn inside_is_in_one_zone(state: State, code: Text, zone: Frozen<Zone>, point: Point) {
  require state.has_zones_apart(), state.zones.row(code) == some(zone)
  require zone.outline.surrounds(point.place())
  claim every id: ZoneId {
    state.zones_at(point).has(id) == (id.code == code and id.office == zone.office)
  }
}

// Each live warning has asked each neighbor about all that it has in their zones.
spec fn State.has_asked_everyone(self, now: Moment) -> Bool {
  every id: Text {
    every code: Text {
      if @warnings.row(id) is some(row) and row.is_live(now) and @zones.row(code) is some(zone) {
        row.accounts_for_zone(code, zone)
      }
    }
  }
}

// Both hold of a new desk, and time passing doesn't break them. Nor does any change, by `rules`.
pub proof fn desk_starts_and_stays_sound(state: State, now: Moment, later: Moment) {
  claim State {}.has_zones_apart() and State {}.has_asked_everyone(now)
  claim if state.has_asked_everyone(now) and now <= later { state.has_asked_everyone(later) }
}

pub State is saved_state.Stored {
  // A token that's revoked while its request is under way can't save anything.
  fn check_caller(self, user: saved_state.AppUser, _now: Moment) {
    if user.role < admin_role and not @users.has(user.id) {
      fail error.new(401, "That token has been revoked.", code: "token_revoked")
    }
  }

  // These run after every change, and are proved for every route, including any that's added later.
  fn rules(before: State, after: State, edit tx: Tx) {
    // A new table won't compile until it's listed here.
    State { offices, users, zones, warnings } = after

    is_set_up_as_before = offices.all_changes(before.offices, (_, _, _) => false)
      and users.all_changes(before.users, (_, _, _) => false)
      and zones.all_changes(before.zones, (_, _, _) => false)
    kept_set_up = tx.keeps_rule(
      "only an administrator sets up the desk",
      tx.role >= admin_role or is_set_up_as_before,
    )
    proved require kept_set_up

    zones_are_apart = zones.all_changes(before.zones, (code, _, new_zone) => {
      zone = new_zone else return true
      not after.overlaps_another_zone(code, zone.outline)
    })

    kept_zones_are_apart = tx.keeps_rule("zones never overlap", zones_are_apart)
    proved require kept_zones_are_apart

    zones_are_quiet = zones.all_changes(before.zones, (_, old_zone, new_zone) => {
      not before.has_live_warning_in(old_zone, tx.now)
        and not before.has_live_warning_in(new_zone, tx.now)
    })

    kept_zones_are_quiet =
      tx.keeps_rule("a zone never changes under a live warning", zones_are_quiet)
    proved require kept_zones_are_quiet

    history_is_kept = warnings.all_changes(before.warnings, (_, old_row, new_row) => {
      was = old_row else return true
      new_row is some(now) and keeps_history(was, now)
    })

    kept_history = tx.keeps_rule("past versions and answers never change", history_is_kept)
    proved require kept_history

    only_live_change = warnings.all_old_rows(before.warnings, was => was.is_live(tx.now))
    kept_ended = tx.keeps_rule("a warning that has ended never changes", only_live_change)
    proved require kept_ended

    is_signed = warnings.all_changes(before.warnings, (_, old_row, new_row) => {
      now = new_row else return true
      versions_are_signed = every at in (old_row?.versions.size else 0)..now.versions.size {
        before.is_genuine(now.versions[at].signed, tx)
      }

      versions_are_signed and every at in (old_row?.answers.size else 0)..now.answers.size {
        before.is_genuine(now.answers[at].signed, tx)
      }
    })

    kept_signatures =
      tx.keeps_rule("a version or an answer is signed by the forecaster who made it", is_signed)
    proved require kept_signatures

    // These never run. The `if` leaves out only the tests that break a rule on purpose.
    if not tx.skips_proof {
      proved require if before.has_zones_apart() { after.has_zones_apart() }
      proved require if before.has_asked_everyone(tx.now) { after.has_asked_everyone(tx.now) }
    }
  }
}

fn keeps_history(was: Warning, now: Warning) -> Bool {
  now.office == was.office
    and now.hazard == was.hazard
    and now.versions.first_items(was.versions.size) == was.versions
    and now.answers.first_items(was.answers.size) == was.answers
    and now.answered_codes.keys().first_items(was.answered_codes.size) == was.answered_codes.keys()
}

// Returns whether the signature is that of the forecaster who is making this change.
fn State.is_genuine(self, signed: Signature, tx: Tx) -> Bool {
  user = @users.get(tx.user_id) else return false
  signed.user_id == tx.user_id
    and signed.name == user.name
    and signed.at == tx.now
    and user.role == :forecaster(signed.office)
}
