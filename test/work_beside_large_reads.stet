// While many callers ask for each kind of reply that can be large, nobody else's request fails.
import tasks
import web
import ./crowd { at_once, flood }
import ./desk {
  arc, assign_box, based_on, box, build_history, change, issue, set_up_row, zone_code,
}
import ./driver { ask, check, expect_status, start, stop }

const office_count = 200
const extra_count = 1_000
const version_count = 100
const wide_count = 50

// The reply at `path` has `count` items in its list.
data LargeRead { path: Url, list: Text, count: Int }

// Returns whether it was sent.
fn is_sent_whole(reader: web.Client, wanted: LargeRead) -> Bool {
  reply = ask(reader, wanted.path)
  if reply.status == 507 { return false }
  check(reply.count(wanted.list) == wanted.count, "all of it")
  true
}

fn work_meanwhile(staff: [web.Client], long: Str) {
  for office in 2..22 {
    (far, waiting) = (ask(staff[office], "/coverage?x=10&y=5"), ask(staff[office], "/spillovers"))
    expect_status(far, 200, "a distant point")
    expect_status(waiting, 200, "another office's spillovers")
    check(far.count() == 1 and waiting.count() == 1, "the long warning")
    expect_status(ask(staff[office], "/warnings/{long}"), 200, "one warning")
    change(staff[office], long, "accept", based_on(version_count))
    assign_box("FAR-{office}", office, -100 * office, -100 * office + 100)
  }
}

fn main() {
  var server = start("64M")
  staff = set_up_row(office_count)
  east_end = 100 * office_count
  for i in 0..extra_count {
    assign_box(zone_code(i), 1, east_end + 100 * i, east_end + 100 * i + 100)
  }

  long = issue(staff[0], box(0, east_end)).id()
  build_history(staff[0], long, version_count)
  wide = List.filled_by(wide_count, _ => issue(staff[0], box(east_end, 2_000_000)).id())
  flood_count = flood(staff[0], arc(3_000_000)).size
  reads = [
    LargeRead { path: "/coverage?x=3000010&y=20", list: "warnings", count: flood_count },
    LargeRead { path: "/spillovers", list: "warnings", count: wide_count + 1 },
    LargeRead { path: "/warnings/{long}/history", list: "versions", count: version_count },
    LargeRead { path: "/warnings/{wide[0]}/zones", list: "zones", count: extra_count },
    LargeRead { path: "/warnings?limit=200", list: "items", count: 200 },
  ]

  _ = tasks.all(
    () => tasks.map(reads, wanted => tasks.map([0; at_once], _ => {
      for _ in 0..10 { _ = is_sent_whole(staff[1], wanted) }
    })),
    () => work_meanwhile(staff, long),
  )

  stop(server)
  server = start("256M")
  for wanted in reads {
    check(is_sent_whole(staff[1], wanted), "a large read, when there's room")
  }

  stop(server)
}
