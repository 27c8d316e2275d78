# Reviews

## 2027-01-07, at 614eefd

Two more bugs. In both, a live warning can't be canceled or answered until the server is given more
memory. No wrong coverage or way around a permission was found. The four bugs of 2027-01-06 weren't
tried again, and the code hasn't changed since.

### What was tried
All of it was on the built server, where the last review hadn't looked.
- 18,000 random actions against an independent model of boxes, in which zones are redrawn,
  reassigned and removed beside live warnings, warnings expire, users are revoked and the server
  restarts. It compared points, zone lists, waiting lists and pages.
- A failing disk: writes and syncs that fail or stall under four callers, then a kill and retries.
  Nothing that got 200 was lost, nothing that was refused was saved, and no retry was done twice.
- Data files cut short, altered, removed, replaced in use and reached through a link, and a second
  server on the same folder.
- The server's clock moved forward and back, by 30 s to 19 years. It did as NOTES.md says.
- Upgrades of a small desk from 7d2c117 and of nearly full ones from f8a537e, and going back.
- A desk full of expired warnings, 499 offices answering one warning, and 32 busy or 200 stalled
  readers of a long history.

A disk that's really full wasn't tried, only its errors, so neither was the disk's reserve.

### Bugs, worst first
1. **A large warning can't be canceled or answered on a desk that still takes new warnings.**
   - Input: run with `STET_MEMORY=256M`. WEST has x -100 to 0, and 499 other offices each have the
     next 100, all from y 0 to 100. WEST issues x -50 to 49,900, until 2099, and extends its time
     499 times. The first neighbor accepts. WEST then issues x -50 to -10, 200,000 times, each to
     expire in 3 s. Now have WEST cancel the large warning, the first neighbor withdraw its zone,
     and another accept.
   - Right: 200 for each. NOTES.md says that a warning with 500 versions "can still be answered or
     canceled", and that both go on up to 75% of the memory. This desk is at 58% (149 MB).
   - Seen: each gets 503 `unavailable`, while a new warning gets 201. The cancellation and the
     withdrawal still did a minute later and after a restart, and `/coverage?x=5&y=5` kept listing
     the warning. They worked with `STET_MEMORY=512M`. It also happens with 300 versions and 220,000
     small warnings, and at 512 MB with 476,000. With 150 versions they worked on a full desk.
2. **Upgrading a desk that still has room can leave it unable to cancel or answer anything.**
   - Input: run the release that asked whole offices (f8a537e) with `STET_MEMORY=256M`, and
     README.md's zones W1 and E1. WEST issues x 50 to 150, 20 times until 2099, and 280,000 times to
     expire in 3 s. Stop it, and start this release on that data with the same settings. Cancel one
     of the 20 with `{"based_on":1}`, and have EAST accept one and decline one.
   - Right: 200, as the old release gave just before, when it also took new warnings. README.md says
     that its data "opens as it is", and NOTES.md that small answers and cancellations go on past
     75% while a reserve lasts. None of that had been used.
   - Seen: the same data takes 203 MB where it took 173, and the very first cancellation, acceptance
     and decline get 507 `memory`. So do a new warning and a new user. It's the same 30 s later and
     after a restart. With `STET_MEMORY=320M` it works, but README.md doesn't say to raise it.

The last review's bug 4 doesn't need many versions. A warning with 20, of which 499 offices each
accepted 19 with a 500-character reason, took 21 GB of disk in 7 minutes.

### For the owner to decide
- **A journal that's cut short opens with no error, unless the server was stopped cleanly.** After
  30 acceptances, 15 withdrawals and a kill, taking about 2,000 bytes off the records in `state.1`
  put five withdrawn warnings back in effect. The store does this by design (`stet doc wal.open`),
  but an incomplete copy of a running desk would do the same, and README.md says nothing of backups.
- **`/healthz` says 200 while every write gets 503,** as when each sync fails, or the data folder has
  been replaced or removed. So a monitor wouldn't notice that no warning can be issued or canceled.
- **`/spillovers` fails much sooner than the 3,000 to 5,000 warnings in NOTES.md,** which the owner
  was told when settling that there's no limit. It gets 507 with 600 that each wait on 5,000 of one
  office's zones with 32-character codes, or 1,000 with 6-character ones.
- **After a cut along a border, a neighbor can't withdraw the border itself.** With TICKET.md's
  zones, WEST issues x 50 to 250, EAST accepts, and WEST cuts from (200, 100) to (200, 0). EAST
  withdraws E2, and the spillover shows as withdrawn. But (200, 50) is still covered, for E1's sake,
  and withdrawing E1 gets 403 `no_spillover`.

## 2027-01-06, at 39554ba

Four bugs, all on a full desk or with a very large warning. No wrong coverage, lost data or way
around a permission was found.

### What was tried
All of it was on the built server.
- About 13,000 random revisions, cuts and answers against an independent model in exact fractions,
  on tiny slanted maps and at the map's ends. It compared points, zone lists and waiting lists, with
  kills along the way, and 63 upgrades from the release that asked whole offices (f8a537e).
- About 100,000 cuts of fans, arcs, 64-corner ovals and tiny shapes: at all headings, repeated, near
  tips and nearly along edges.
- Odd times, text, numbers and JSON; strangers and each role; 32 requests that race; and repeats
  with an `Idempotency-Key`, at once and after a kill.
- Full desks of 64 to 512 MB, with restarts, and warnings with 5,000 zones and 500 versions.

A failing disk wasn't tried. A clock that's set back was tried only by the project's own tests.

### Bugs, worst first
1. **Once live warnings fill the desk, readers can't ask what covers a point, even far from them.**
   - Input: run with `STET_MEMORY=256M`, and README.md's zones W1 and E1. WEST issues x 50 to 150,
     20 times. A third office issues the 64 corners (1000 + 10n, 10n²), which are in no zone, until
     it gets 507, after about 102,000. All expire in 2099. Then ask for `/coverage?x=60&y=20` and
     EAST's `/spillovers`, about 50 times each over 20 s.
   - Right: 200, with the 20 warnings. By NOTES.md, a full desk refuses writes, and `/spillovers`
     fails when it's too large to send. Nothing allows one office's runaway client to keep readers
     from every other office's warnings.
   - Seen: both work at first, and then get 503 `unavailable`, "the service is low on memory right
     now". They still did five minutes later, while `/healthz` said 200, and a restart brought them
     back. One request for `/coverage?x=1010&y=20`, which itself gets 503, starts the same thing at
     once, and did at 512 MB too.
2. **A full desk refuses a cancellation that has an `Idempotency-Key`, while it has room for it.**
   - Input: run with `STET_MEMORY=256M`, and one zone of EAST's, x 0 to 200. WEST issues the 64
     corners (10n, 10n²) until it gets 507, after about 90,000. One forecaster then cancels them in
     turn, with `{"based_on":1,"reason":"It has passed"}` and a new key each time.
   - Right: 200. NOTES.md says that cancellations go on up to 75% of the memory.
   - Seen: 1,000 work, and the next 50 all get 507 `memory`, so those warnings stay live. Without
     the header the same request works, and so do about 15,000 more.
3. **A warning within all the limits can have a history that nobody can read.**
   - Input: EAST has 5,000 zones with 32-character codes, and WEST issues a warning over them all.
     For each of 300 versions, EAST accepts, and withdraws every zone in three requests, and WEST
     extends the time. Then ask for `/warnings/:id/history`.
   - Right: all its versions and answers, as README.md says. It's the only place that shows who
     extended a warning and why (NOTES.md, rule 1).
   - Seen: 507 `over_memory`, "ask for less at a time", though the route has no way to ask for less.
     It's the same after a cancellation and a restart, with no `STET_MEMORY` set. At 250 it works.
4. **One such warning can take 34 GB of disk, and keep the server down for three minutes.**
   - Input: as in 3, for 500 versions, which takes 7 minutes. Then kill the server and start it.
   - Right: a start in seconds, since the data is 16 MB. A desk with 90,000 warnings starts in 2 s.
   - Seen: the data folder had 34 GB, and the server answered nothing for 190 s. The folder then
     shrank to 16 MB. With no withdrawals it reached 5 GB, and a start took 13 s. With only 150
     versions and a second's pause after each, it reached 3 GB, and a start took 17 s.

### For the owner to decide
These are within what NOTES.md allows, but could hurt a user.
- **A cut along a slanted zone border leaves a sliver over it about 1 time in 20** (147 of 3,004
  ordinary fans), so the neighbor is still asked about a zone that the forecaster meant to clear.
  With the border and the cut from (-90000, -70100) to (90000, 70100), try the fan (11812, 14941),
  (51902, 10633), (51708, 20775). Each time, a crossing had no point within 2 that avoided it. May
  a crossing move farther than 2 for this?
- **A cut near a fan's tip can get `nothing_left`, though it would keep nearly everything.** That's
  the open question in NOTES.md. It also happens to a cut that only shaves a long side, as from
  (2, 0) to (39126, -9175) on the fan (0, 0), (39127, -9175), (40162, -1253).
- **A warning with 500 versions can't be shrunk or cut.** Its office has to cancel it and issue
  another, which is in effect in no neighbor's zone until they accept it again.
