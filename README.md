# Warning Polygon Desk

This is an HTTP service for weather warnings. When a storm threatens, a forecaster draws an outline of
the area at risk and gives it an expiration time, and readers can then ask which warnings cover a
point. The desk makes sure that no warning grows silently, and that no office warns on another's ground
without that office's consent.

## How it works

An administrator divides a flat map into **zones**, and gives each one to a forecast **office**. Every
forecaster belongs to an office, and so does each warning that they issue.

The part of a warning that's in its own office's zones is its **home** portion. That takes effect at
once, as does any part that's in no zone. The part that's in another office's zones is a **spillover**,
and that office is a **neighbor**. Each of those zones is **pending** until a forecaster there
**answers**, by accepting or declining it, and the warning takes effect there only if they accept. They
can later **withdraw** a zone, or accept one that they had turned down, which is called a **reversal**.

A warning is **live** until it expires or is canceled. It starts as **version** 1, and each revision by
its office adds a version, while the earlier ones never change. There are three kinds of revision:
- An **update** may give up ground or time, but never adds any. It can send a new outline, or a **cut**,
  which is a line that takes off one side of the old outline.
- An **extension** adds ground or time, and has to give a reason. A neighbor's earlier acceptance
  doesn't cover what was added in their zones, so they're asked again.
- A **cancellation** ends the warning.

SPEC.md is the owner's brief, and NOTES.md has the rules that always hold, along with the finer points.

## Trying it

You need `stet`, bash, curl, openssl and python3. Run these commands in one shell, from this folder.
The first ones build the server and start it on an empty folder, with its log in a file.

    stet build
    ADMIN=$(openssl rand -hex 16)
    DATA=$(mktemp -d) ADMIN_TOKENS=root:$ADMIN tmp/main > desk.log 2>&1 &
    curl -s -o /dev/null --retry 10 --retry-connrefused 127.0.0.1:8080/healthz

These helpers send a request with someone's token, pick a field from a reply, and draw a box between two
values of x.

    call() { curl -s -X "$2" "127.0.0.1:8080$3" -H "Authorization: Bearer $1" ${4:+--json "$4"}; echo; }
    field() { python3 -c "import json, sys; print(json.load(sys.stdin)['$1'])"; }
    box() { printf '[{"x":%d,"y":0},{"x":%d,"y":0},{"x":%d,"y":100},{"x":%d,"y":100}]' $1 $2 $2 $1; }

The administrator sets up two offices side by side, with a zone and a forecaster each. From here on,
the lines that start with `#` show what's printed. Your warning will have a different id.

    call $ADMIN POST /offices '{"code":"WEST","name":"West"}'
    # {"code":"WEST","name":"West"}
    call $ADMIN POST /offices '{"code":"EAST","name":"East"}'
    # {"code":"EAST","name":"East"}
    call $ADMIN PUT /zones/W1 '{"office":"WEST","outline":'$(box 0 100)'}' | field code
    # W1
    call $ADMIN PUT /zones/E1 '{"office":"EAST","outline":'$(box 100 200)'}' | field code
    # E1
    WES=$(call $ADMIN POST /users '{"name":"Wes","role":"forecaster","office":"WEST"}' | field token)
    EVE=$(call $ADMIN POST /users '{"name":"Eve","role":"forecaster","office":"EAST"}' | field token)

Wes issues a warning across the border. It doesn't cover EAST's side until Eve accepts it. `based_on`
is the version that she was looking at. In the reply, `asked_in` is the version that last asked her
office, and `last_accepted` is the latest one that it accepted.

    ID=$(call $WES POST /warnings \
      '{"hazard":"Tornado","expires":"2099-01-01T00:00:00Z","outline":'$(box 50 150)'}' | field id)
    call $EVE GET '/coverage?x=120&y=50'
    # {"warnings":[]}
    call $EVE POST /warnings/$ID/accept '{"based_on":1}' | field spillovers
    # [{'office': 'EAST', 'status': 'accepted', 'asked_in': 1, 'last_accepted': 1}]
    call $EVE GET '/coverage?x=120&y=50'
    # {"warnings":[{"id":"0664796dba8a5096bbf7d67258a19da7","office":"WEST","hazard":"Tornado","version":1,"until":"2099-01-01T00:00:00.000Z"}]}

The storm moves east. An update can't follow it, even with a smaller outline, so Wes extends the
warning. Eve is asked again, and the new ground isn't covered in the meantime.

    call $WES POST /warnings/$ID/update '{"based_on":1,"outline":'$(box 90 160)'}'
    # {"error":"adds_ground","message":"That adds ground, which takes an extension."}
    call $WES POST /warnings/$ID/extend \
      '{"based_on":1,"outline":'$(box 90 160)',"reason":"Moving"}' | field spillovers
    # [{'office': 'EAST', 'status': 'pending', 'asked_in': 2, 'last_accepted': 1}]
    call $EVE GET '/coverage?x=155&y=50'
    # {"warnings":[]}

Eve withdraws her zone instead, and Wes cuts off the ground that the storm has left behind. The last
line stops the server.

    call $EVE POST /warnings/$ID/withdraw \
      '{"based_on":2,"zones":["E1"],"reason":"It has passed"}' | field spillovers
    # [{'office': 'EAST', 'status': 'withdrawn', 'asked_in': 2, 'last_accepted': 1}]
    call $WES POST /warnings/$ID/update \
      '{"based_on":2,"cut":{"from":{"x":95,"y":100},"to":{"x":95,"y":0}}}' | field outline
    # [{'x': 95, 'y': 0}, {'x': 160, 'y': 0}, {'x': 160, 'y': 100}, {'x': 95, 'y': 100}]
    kill $!

## Routes

Every route but `/healthz` takes a token, in the header `Authorization: Bearer TOKEN`. Bodies and
replies are JSON.

| Route | Who | Body, or what it returns |
|-|-|-|
| `POST /offices` | administrator | `code`, `name` |
| `PUT /zones/:code` | administrator | `office`, `outline`. Adds, redraws or reassigns it |
| `POST /users` | administrator | `name`, `role` (`reader` or `forecaster`), and a forecaster's `office`. Returns their `token`, this once |
| `GET /users`, `DELETE /users/:id`, `DELETE /zones/:code` | administrator | |
| `POST /warnings` | forecaster | `hazard`, `outline`, `expires` |
| `POST /warnings/:id/update` | its office | `based_on`, and any of `outline` (or a `cut`), `expires` and `reason` |
| `POST /warnings/:id/extend` | its office | `based_on`, `reason`, and `outline`, `expires` or both |
| `POST /warnings/:id/cancel` | its office | `based_on`, and perhaps a `reason` |
| `GET /spillovers` | forecaster | The live warnings that are waiting for their office, each with the codes of the zones that are `waiting` |
| `POST /warnings/:id/accept`, `/decline` | the neighbor | `based_on`, and perhaps `zones` (a list of codes, or else the pending ones) and a `reason` |
| `POST /warnings/:id/withdraw` | the neighbor | `based_on`, `zones`, `reason` |
| `GET /coverage?x=…&y=…` | anyone signed in | The warnings in effect at a point, and `until` when |
| `GET /warnings/:id`, `/warnings/:id/history` | anyone signed in | The warning as it is now, or all its versions and answers |
| `GET /warnings/:id/history?version=N` | anyone signed in | Just version N, and the answers whose `based_on` is N, in order. N gets 400 unless it's a whole number from 1, and 404 if there's no such version |
| `GET /warnings/:id/zones` | anyone signed in | Its `version`, and the `zones` that it reaches into while it's live, each with `code`, `office`, `status`, a neighbor's `asked_in`, and `until` if it's in effect inside |
| `GET /offices`, `/zones`, `/warnings` | anyone signed in | Pages of `items`. Send `next` back as `?from=`, with a `limit` of up to 200 |
| `GET /healthz` | anyone | |

The map is flat, and its coordinates are whole numbers, such as meters, within 100,000,000 of 0. An
`outline` is a list of points around a convex shape, in either direction. Times are in RFC 3339.
A refusal has an `error` code and a `message`. A write that repeats an `Idempotency-Key` header within
a day isn't done twice. It gets the first reply, or on a crowded desk perhaps 409. The limits on sizes
and counts are under "Operating a desk".

### Cuts

A `cut` has two different points, `from` and `to`, and its line runs on past both. The warning keeps
what's on the line or to its left, facing from `from` to `to`, where x runs east and y north. A place
where the line crosses the outline is a crossing. Each is rounded to a whole-number point that's within
2 of it in x and in y, and is inside the old outline or on its border, so that no ground is added.

A cut that would leave more than 64 corners gets 409 `too_many_corners`. One gets 409 `nothing_left`
if it leaves no area, or is too thin to draw, which means one of these:
- The old outline has no whole-number point within 2 of a crossing, in x and in y. That can't happen
  if a 1 by 1 square of the outline fits within that reach. It can happen at the tip of a fan, the
  long triangle that's drawn ahead of a storm. If that's 40,000 long and at least 8,000 wide, it takes
  a crossing less than 4 from the tip.
- The kept corners and the rounded crossings are all on one line. That can't happen if some place is
  more than 3 inside the outline and more than 3 to the left of the line.

## What's proved

`stet prove` shows that these rules hold for every input, within the bounds that are given under "Where
the proofs stop".

"Ground" here means every place on the map, including slivers between the whole-number points.
"Inside" a zone leaves out its border. An "answer" is an acceptance, a decline or a withdrawal.

**Revisions**
- A version adds ground or time just when it's recorded as an extension, and an extension has a
  reason. Only a forecaster of the warning's office makes a version.
- An issue, an update, an extension, a cancellation and an answer each succeed just when the rules
  allow it, are recorded as they were given, and change nothing if they're refused. A live warning
  can always be canceled by its office, and accepted by an office in the zones that are pending.
- A new warning is in effect at once in its own office's zones and in unzoned ground, and nowhere
  else. A canceled one is in effect nowhere.
- Inside a neighbor's zone, an update or an extension puts no new ground or time into effect. It
  takes away only what the new outline and expiration leave out.

**Cuts**
- The outline that a cut leaves has no ground outside the old one. It has every place that's more
  than 3 inside the old one and more than 3 to the left of the line, and none more than 3 to its right.
- Corners on the kept side stay corners, and every other corner is within 2 of a crossing in x and y.
- A line that takes nothing off leaves the outline as it was, and one with no corner to its left is
  refused.
- A cut gets `nothing_left` only if no place is more than 3 inside the outline and more than 3 to
  the left of the line, or the outline has no whole-number point within 2 of some crossing. That any
  other cut across it succeeds, unless it would leave more than 64 corners, is only tested.

**Neighbors**
- A new warning asks about every neighbor's zone that has any of its ground inside. An extension
  asks about every one inside which it adds ground or time, whatever its status was.
- An update doesn't ask a neighbor again, and leaves the status and `asked_in` of each zone that it
  still reaches into. So does an extension that adds no time, for a zone where it adds no ground,
  inside or on the border.
- An answer sets the status of just the zones that it answered, and changes coverage only in those
  zones and on their borders. A reversal needs a reason, and an office's 101st is refused.
- An answer adds coverage only if it's an acceptance, and within the version that it names.
  Accepting the current version covers all of it in those zones.
- No answer but a withdrawal takes coverage away. After one, the warning is in effect nowhere inside
  that zone until that office accepts it again, whatever else happens to the warning.
- Ground of a live warning that's inside a neighbor's zone is in effect, or else that zone is
  pending, declined or withdrawn. If the zone or its spillover shows as accepted, it's all in effect.

**What people are shown**
- `/coverage` lists every warning that's in effect at the point, and no other. Its `until` is just
  when the warning stops being in effect there, unless it's revised or answered first.
- A live warning's zone list has every zone with any of its ground inside, and an ended one's is
  empty. A zone has `until` just when some place inside it is covered, even a single point between
  the whole numbers, and that's when the warning ends at every such place.
- A history has every version and answer as it was recorded, with an answer's zones in order.
  `adds_ground` and `adds_time` are true just when that version added some, and `asks` has just the
  offices that it asked. Read a version at a time, it has every version and answer once, just as the
  whole one shows them.
- A warning is shown with its latest version's number, outline and expiration, its status, and each
  spillover's status and `asked_in`, which sum up its zones'. An office's list of spillovers has just
  the live warnings that wait for it, and just its pending zones, in order.

**Every route, including any that's added later**
- No route changes or removes a past version or answer, records one under another's name or at
  another time, or changes offices, zones or users without the administrator's role.
- No route changes a warning that has expired or been canceled.
- No route puts any ground inside two zones, or changes a zone that has ground of a live warning.

The store also checks these last three at each change, and a warning's own rules when it's loaded.

### Where the proofs stop

- They trust the library's store and sign-in.
- Apart from those under "Every route", the rules are proved of the functions that the routes call.
  That a route reads its request, calls the right function with the right values, saves the result
  and writes it as JSON is only tested. That includes saving the outline that a cut leaves, and
  keeping an outline or an expiration that a revision leaves out.
- They don't say that a request has the memory, time or disk that it needs. So a change that the
  rules allow may still be refused, even a cancellation. So may a read, such as a very long history,
  or `/coverage` under a flood of warnings (see "A crowded desk").
- That a polygon's ground is what's on the inner side of all its edges is taken as a definition.
- What's said of asking is about the inside of a zone. An outline that only touches one asks nobody.
- They suppose that the clock is never set back past a warning's expiration. If it is, a spillover
  may show as accepted and not all be in effect, and a warning may show as live and refuse to be
  answered or canceled (NOTES.md).
- The last rule under Neighbors is proved from an empty desk onward, and isn't checked as the server
  runs. So it's only tested of warnings that were saved before zones were asked separately.

## What's only tested

`stet test` runs the tests in src/, most of which run the whole server on a simulated network, disk and
clock. `stet test --thorough --scripts` adds the scripts in test/, which run the built server. The
scripts in slow/ run it at its limits, and are started by hand. These things rest on them alone:

- Shapes that only touch, or are apart, don't count as overlapping. A slip there would refuse a fair
  zone, or ask about or list one needlessly. The geometry is compared with a plain model.
- An outline is saved as it was drawn, and a convex one is accepted.
- A cut across a fan works the first time, at any heading and after earlier cuts
  (src/cut_shapes.tests). A crossing is rounded to the point that NOTES.md gives, and the search for
  the new corners ends. That it finds them, and that they make a convex shape, is checked on every call.
- A spillover has the right `last_accepted`, the zone list is in order, and each refusal gets the right
  error. That includes refusing an empty or repeating `zones`, and a withdrawal with none. The server is
  compared with two models, one of upright boxes and one of slanted shapes, with slivers, points on
  borders and answers zone by zone.
- Warnings that an earlier release saved keep their coverage and statuses (src/upgrade.tests).
- Tokens work until they're revoked, and no later reply or log shows one. Callers can read only what
  they may. Requests at the same time, retries, crashes and failing disks lose nothing that was
  acknowledged, and do nothing twice.
- Small, wide, long and wordy warnings can be answered, withdrawn and canceled when memory has no room
  for more (test/give_each_answer_when_full.stet, test/stop_a_long_history.stet and
  test/stop_every_live_warning.stet), even with idempotency keys (test/cancel_a_flood_with_keys.stet
  and test/repeat_keyed_answers.stet). The room that this takes was measured, and slow/crowded.stet
  checks it at 256 MB.
- A full desk refuses an update or an extension, but names any other fault first
  (test/refuse_revisions_when_full.stet).
- The server asks for enough memory as it starts (test/short_of_memory.stet).
- A reply that's too large is refused, and makes no other request fail (test/read_far_from_a_flood.stet
  and test/work_beside_large_reads.stet). That no route reads the store another way is checked by
  package.stet.
- The limits on offices and zones are kept, and the desk is fast enough at them. With 10,000 live
  warnings as well, a point takes about 7 ms, a cut 90 ms and the slowest extension 250 ms
  (slow/largest.stet). A zone list takes about 2 s if it has 5,000 zones and 500 versions since they
  were accepted (slow/answers.stet). That the search behind its `until` ends is only tested too.

## Operating a desk

The server reads these settings from its environment, and writes its log to standard error.

| Setting | What it says | Default |
|-|-|-|
| `ADMIN_TOKENS` | The administrators, as `name:token` pairs with commas between them | |
| `HOST`, `PORT` | Where it listens | 127.0.0.1 and 8080 |
| `DATA` | The folder in which the data is saved | data/ |
| `STET_MEMORY` | How much memory it may use, such as `256M`. All the data is kept in memory too | The machine's |

### Limits

- There can be 500 offices and 5,000 zones, and an outline can have 64 corners.
- A code has up to 32 capital letters, digits or hyphens. A name or a hazard has up to 100
  characters, and a reason up to 500. A body has up to 64 KiB, so an answer can name about 1,800 of
  the longest codes.
- A warning has to expire before the year 10000, and has no other limit on how long it lasts.
- A warning can have 500 versions. It can then still be answered or canceled, but not even shrunk, so
  its office has to cancel it and issue another.
- An office gets 100 reversals for each warning. Answers have no other limit, but a warning that grew
  past the store's 64 MiB for one change couldn't be answered or canceled. That would take about
  30,000 answers with the longest reason.
- Warnings are kept forever, in memory as well as on disk, so every desk fills in the end. Once they
  fill the disk, an issue, an update or an extension gets 507, and small answers and cancellations go
  on while a small reserve lasts.
- Each change saves its whole warning again. One with 5,000 zones, 300 versions and four answers to
  each took 10 GB of disk, and a start after a kill then took 40 to 80 s (slow/history.stet). Its
  history is too large to send whole, so read it with `?version=`.
- An office may have any number of live warnings, so one runaway client can make `/spillovers` too
  large to send. Its neighbors then get 507, and have to page through `/warnings`. However much memory
  there is, that takes about 600 warnings that each wait on 5,000 zones with 32-character codes, or
  3,000 to 5,000 that each reach 500 offices. On a crowded desk it takes fewer.
- `/healthz` says 200 even when nothing can be saved.
- An incomplete copy of a running desk's data may open without its latest changes, so stop the server
  before copying it.

### A crowded desk

An issue, an update or an extension gets 507 once the data and the room that's kept for answers and
cancellations come to 70% of the memory. That room is the sum of these three amounts:
- 4 MB, and 850 bytes for each live warning.
- The size of each live warning that takes over 16 KB, as one does that reaches about 40 offices.
- Six times the size of the largest such warning, even if it has ended. One with 500 versions over
  499 offices takes 12 to 18 MB.

So 256 MB holds about 61,000 live warnings that have one version, 64 corners and one neighbor's zone.

Answers and cancellations go on up to 75%, and small ones up to 77%. There's room to answer or cancel
any live warning, and about enough to do that once to every one, with a short reason. But if a whole
flood of warnings with 64 corners is canceled, the last 1% to 8% may get 507 until the server is
restarted. Long reasons or many answers can use up the room sooner, and the desk then needs more
memory. An `Idempotency-Key` doesn't get an answer or a cancellation refused, but a full desk doesn't
keep its reply, so a repeat gets 409.

A read gets 507 `over_memory` if its reply is too large, and is never cut short. Making a reply takes
two to four times its size. A read may use what's free below 75% of the memory, less the 4 MB and the
six times the largest warning above, but at least 4 MB and at most 256 MB. Every request that's under
way takes a little, so a reply that only just fits may be refused on a busy server. A read that needs
over a 64th of what's free logs `task stopped: Memory`, and starts again when it's its turn.

If the server starts with too little memory, it logs a line with a setting that's enough, such as
`STET_MEMORY=330M`. It still serves, but refuses new warnings, and may refuse answers and
cancellations, until it's restarted with that.

### Upgrading from an earlier release

Data that an earlier release saved opens as it is, but a release from before zones were answered
separately can't open what this one saves. That release's data takes up to a quarter more memory
here, and older releases may have kept less room. So before you upgrade a desk that's over a fifth
full, add 40% to its memory, and then twice the room that's listed under "A crowded desk".
