// Helpers for scripts that fill the built server's memory. A scene can't do that, since it has no
// memory limit.
import tasks
import web
import ./desk { Point, box, issue }

// How many requests are under way at once.
pub const at_once = 8

// Issues warnings until there's no room for another, and returns their ids.
pub fn flood(api: web.Client, outline: [Point], lasts: Duration = 24h) -> List<Text> {
  lists = tasks.map([0; at_once], _ => {
    var ids = List<Text>()
    while ids.size < 100_000 {
      began = Clock.now()
      reply = issue(api, outline, lasts)
      if reply.status == 507 { return ids }

      // It expired on the way.
      if reply.status == 400 and Clock.now() >= began + lasts { continue }
      ids.push(reply.id())
    }

    panic("the memory never filled")
  })

  lists.flat_map(ids => copy ids).sorted()
}

// Fills the desk with warnings that have expired, west of every zone. Each round ends with some
// that are live, and the room that's kept for those comes free when they expire.
pub fn fill_with_expired(api: web.Client) {
  lasts = 300ms
  while flood(api, box(-50, -10), lasts).size > 2 * at_once { _ = tasks.sleep(lasts) }
}
