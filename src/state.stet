// The stored data, and the rules that every change to it has to follow. Rows are kept in memory,
// and each change is synced to disk before its response is sent.
import error
import server/saved_state { Tx }
import server/store
import ./geometry { Point, Polygon }
import ./names { Name }
import ./warning { Signature, Warning }
import ./zone { Zone }

// The sign-in role of administrators, whose tokens come from a setting.
pub const admin_role = 1

pub data Office { name: Name }

pub type Role = reader | forecaster(office: Text)

pub data User { name: Name, role: Role, token_hash: Text }

pub data UserIndexes { token_hash: store.Index<Text> }

pub UserIndexes is store.Indexes<Text, User> {
  fn add_keys(edit self, _id: Text, user: User) { @token_hash.add_unique(user.token_hash) }
}

pub data WarningIndexes { live_until: store.Index<Moment> }

pub WarningIndexes is store.Indexes<Text, Frozen<Warning>> {
  fn add_keys(edit self, _id: Text, row: Frozen<Warning>) {
    if not row.is_canceled() { @live_until.add(row.current().extent.expires) }
  }
}

// Zones and warnings are Frozen so that the store doesn't pack them. Unpacking one tests its
// polygons again, which made a walk over a large table twenty times slower.
pub type State {
  pub offices: store.Table<Text, Office> = store.Table(),                           // by code
  pub users: store.Table<Text, User, store.InMemory, UserIndexes> = store.Table(),  // by id
  pub zones: store.Table<Text, Frozen<Zone>> = store.Table(),                       // by code
  // by id
  pub warnings: store.Table<Text, Frozen<Warning>, store.InMemory, WarningIndexes> = store.Table(),
}

pub State is store.Tables

pub const database = saved_state.Database<State>.new()

pub fn State.overlaps_another_zone(self, code: Str, outline: Polygon) -> Bool {
  for row in @zones.all() {
    if row.key() != code and outline.overlaps(row.value().outline) { return true }
  }

  false
}

// Returns the offices whose zones have this point. A zone includes its border.
pub fn State.owners_of(self, point: Point) -> List<Text> {
  var owners = List<Text>()
  for row in @zones.all() {
    if row.value().outline.covers(point) { owners.push(row.value().office) }
  }

  owners
}

pub fn State.has_live_warning_in(self, zone: Frozen<Zone>?, now: Moment) -> Bool {
  outline = zone?.outline else return false
  for row in @warnings.all_by(it => it.live_until).after(now) {
    if row.value().current().extent.outline.meets(outline) { return true }
  }

  false
}

pub State is saved_state.Stored {
  // A token that's revoked while its request is under way can't save anything.
  fn check_caller(self, user: saved_state.AppUser, _now: Moment) {
    if user.role < admin_role and not @users.has(user.id) {
      fail error.new(401, "That token has been revoked.", code: "token_revoked")
    }
  }

  fn rules(before: State, after: State, edit tx: Tx) {
    // A new table won't compile until it's listed here.
    State { offices, users, zones, warnings } = after

    is_set_up_as_before = offices.all_changes(before.offices, (_, _, _) => false)
      and users.all_changes(before.users, (_, _, _) => false)
      and zones.all_changes(before.zones, (_, _, _) => false)
    tx.guard_rule(
      "only an administrator sets up the desk",
      tx.role >= admin_role or is_set_up_as_before,
    )

    zones_are_apart = zones.all_changes(before.zones, (code, _, new_zone) => {
      zone = new_zone else return true
      not after.overlaps_another_zone(code, zone.outline)
    })

    tx.guard_rule("zones never overlap", zones_are_apart)

    zones_are_quiet = zones.all_changes(before.zones, (_, old_zone, new_zone) => {
      not before.has_live_warning_in(old_zone, tx.now)
        and not before.has_live_warning_in(new_zone, tx.now)
    })

    tx.guard_rule("a zone never changes under a live warning", zones_are_quiet)

    history_is_kept = warnings.all_changes(before.warnings, (_, old_row, new_row) => {
      was = old_row else return true
      new_row is some(now) and keeps_history(was, now)
    })

    tx.guard_rule("past versions and answers never change", history_is_kept)

    is_signed = warnings.all_changes(before.warnings, (_, old_row, new_row) => {
      now = new_row else return true
      versions_are_signed = every at in (old_row?.versions.size else 0)..now.versions.size {
        before.is_genuine(now.versions[at].signed, tx)
      }

      versions_are_signed and every at in (old_row?.answers.size else 0)..now.answers.size {
        before.is_genuine(now.answers[at].signed, tx)
      }
    })

    tx.guard_rule("a version or an answer is signed by the forecaster who made it", is_signed)
  }
}

fn keeps_history(was: Warning, now: Warning) -> Bool {
  now.office == was.office
    and now.hazard == was.hazard
    and now.versions.first_items(was.versions.size) == was.versions
    and now.answers.first_items(was.answers.size) == was.answers
}

// Returns whether the signature is that of the forecaster who is making this change.
fn State.is_genuine(self, signed: Signature, tx: Tx) -> Bool {
  user = @users.get(tx.user_id) else return false
  signed.user_id == tx.user_id
    and signed.name == user.name
    and signed.at == tx.now
    and user.role == :forecaster(signed.office)
}
