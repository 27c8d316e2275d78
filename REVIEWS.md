# Reviews

## 2027-01-06, at 39554ba

Four bugs, all on a full desk or with a very large warning. No wrong coverage, lost data or way
around a permission was found.

### What was tried
All of it was on the built server.
- About 13,000 random revisions, cuts and answers against an independent model in exact fractions,
  on tiny slanted maps and at the map's ends. It compared points, zone lists and waiting lists, with
  kills along the way, and 63 upgrades from the release that asked whole offices (f8a537e).
- About 100,000 cuts of fans, arcs, 64-corner ovals and tiny shapes: at all headings, repeated, near
  tips and nearly along edges.
- Odd times, text, numbers and JSON; strangers and each role; 32 requests that race; and repeats
  with an `Idempotency-Key`, at once and after a kill.
- Full desks of 64 to 512 MB, with restarts, and warnings with 5,000 zones and 500 versions.

A failing disk wasn't tried. A clock that's set back was tried only by the project's own tests.

### Bugs, worst first
1. **Once live warnings fill the desk, readers can't ask what covers a point, even far from them.**
   - Input: run with `STET_MEMORY=256M`, and README.md's zones W1 and E1. WEST issues x 50 to 150,
     20 times. A third office issues the 64 corners (1000 + 10n, 10n²), which are in no zone, until
     it gets 507, after about 102,000. All expire in 2099. Then ask for `/coverage?x=60&y=20` and
     EAST's `/spillovers`, about 50 times each over 20 s.
   - Right: 200, with the 20 warnings. By NOTES.md, a full desk refuses writes, and `/spillovers`
     fails when it's too large to send. Nothing allows one office's runaway client to keep readers
     from every other office's warnings.
   - Seen: both work at first, and then get 503 `unavailable`, "the service is low on memory right
     now". They still did five minutes later, while `/healthz` said 200, and a restart brought them
     back. One request for `/coverage?x=1010&y=20`, which itself gets 503, starts the same thing at
     once, and did at 512 MB too.
2. **A full desk refuses a cancellation that has an `Idempotency-Key`, while it has room for it.**
   - Input: run with `STET_MEMORY=256M`, and one zone of EAST's, x 0 to 200. WEST issues the 64
     corners (10n, 10n²) until it gets 507, after about 90,000. One forecaster then cancels them in
     turn, with `{"based_on":1,"reason":"It has passed"}` and a new key each time.
   - Right: 200. NOTES.md says that cancellations go on up to 75% of the memory.
   - Seen: 1,000 work, and the next 50 all get 507 `memory`, so those warnings stay live. Without
     the header the same request works, and so do about 15,000 more.
3. **A warning within all the limits can have a history that nobody can read.**
   - Input: EAST has 5,000 zones with 32-character codes, and WEST issues a warning over them all.
     For each of 300 versions, EAST accepts, and withdraws every zone in three requests, and WEST
     extends the time. Then ask for `/warnings/:id/history`.
   - Right: all its versions and answers, as README.md says. It's the only place that shows who
     extended a warning and why (NOTES.md, rule 1).
   - Seen: 507 `over_memory`, "ask for less at a time", though the route has no way to ask for less.
     It's the same after a cancellation and a restart, with no `STET_MEMORY` set. At 250 it works.
4. **One such warning can take 34 GB of disk, and keep the server down for three minutes.**
   - Input: as in 3, for 500 versions, which takes 7 minutes. Then kill the server and start it.
   - Right: a start in seconds, since the data is 16 MB. A desk with 90,000 warnings starts in 2 s.
   - Seen: the data folder had 34 GB, and the server answered nothing for 190 s. The folder then
     shrank to 16 MB. With no withdrawals it reached 5 GB, and a start took 13 s. With only 150
     versions and a second's pause after each, it reached 3 GB, and a start took 17 s.

### For the owner to decide
These are within what NOTES.md allows, but could hurt a user.
- **A cut along a slanted zone border leaves a sliver over it about 1 time in 20** (147 of 3,004
  ordinary fans), so the neighbor is still asked about a zone that the forecaster meant to clear.
  With the border and the cut from (-90000, -70100) to (90000, 70100), try the fan (11812, 14941),
  (51902, 10633), (51708, 20775). Each time, a crossing had no point within 2 that avoided it. May
  a crossing move farther than 2 for this?
- **A cut near a fan's tip can get `nothing_left`, though it would keep nearly everything.** That's
  the open question in NOTES.md. It also happens to a cut that only shaves a long side, as from
  (2, 0) to (39126, -9175) on the fan (0, 0), (39127, -9175), (40162, -1253).
- **A warning with 500 versions can't be shrunk or cut.** Its office has to cancel it and issue
  another, which is in effect in no neighbor's zone until they accept it again.
