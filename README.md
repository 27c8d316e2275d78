# Warning Polygon Desk

An HTTP service where forecasters issue and revise weather warning areas. An update can only shrink
a warning, an extension is recorded for all to see, and the part that reaches into another office's
zones takes effect only once that office accepts it. NOTES.md has the choices that SPEC.md left open.

## Running it

    stet build
    export ADMIN=$(openssl rand -hex 16)
    ADMIN_TOKENS=root:$ADMIN tmp/main &

`ADMIN_TOKENS` lists the administrators, as `name:token` pairs with commas between them. `HOST` and
`PORT` default to 127.0.0.1 and 8080, and the data is saved in `DATA`, which defaults to data/.

This sets up two offices, and has one warn across their border:

    call() { curl -s -X "$2" "127.0.0.1:8080$3" -H "Authorization: Bearer $1" ${4:+--json "$4"}; echo; }
    field() { python3 -c "import json, sys; print(json.load(sys.stdin)['$1'])"; }
    box() { printf '[{"x":%d,"y":0},{"x":%d,"y":0},{"x":%d,"y":100},{"x":%d,"y":100}]' $1 $2 $2 $1; }

    call $ADMIN POST /offices '{"code":"WEST","name":"West"}'
    call $ADMIN POST /offices '{"code":"EAST","name":"East"}'
    call $ADMIN PUT /zones/W1 '{"office":"WEST","outline":'$(box 0 100)'}'
    call $ADMIN PUT /zones/E1 '{"office":"EAST","outline":'$(box 100 200)'}'
    WES=$(call $ADMIN POST /users '{"name":"Wes","role":"forecaster","office":"WEST"}' | field token)
    EVE=$(call $ADMIN POST /users '{"name":"Eve","role":"forecaster","office":"EAST"}' | field token)

    ID=$(call $WES POST /warnings \
      '{"hazard":"Tornado","expires":"2099-01-01T00:00:00Z","outline":'$(box 50 150)'}' | field id)
    call $EVE GET '/coverage?x=120&y=50'                # nothing yet
    call $EVE POST /warnings/$ID/accept '{"based_on":1}'
    call $EVE GET '/coverage?x=120&y=50'                # the tornado warning

    call $WES POST /warnings/$ID/update '{"based_on":1,"outline":'$(box 90 160)'}'  # 409 adds_ground
    call $WES POST /warnings/$ID/extend '{"based_on":1,"outline":'$(box 90 160)',"reason":"Moving"}'
    call $EVE GET '/coverage?x=155&y=50'                # nothing, until EAST accepts version 2

## Routes

| Route | Who | Body, or what it returns |
|-|-|-|
| `POST /offices` | administrator | `code`, `name` |
| `PUT /zones/:code` | administrator | `office`, `outline`. Adds, redraws or reassigns it |
| `POST /users` | administrator | `name`, `role` (`reader` or `forecaster`), and a forecaster's `office`. Returns their `token`, this once |
| `GET /users`, `DELETE /users/:id`, `DELETE /zones/:code` | administrator | |
| `POST /warnings` | forecaster | `hazard`, `outline`, `expires` |
| `POST /warnings/:id/update` | its office | `based_on`, and any of `outline`, `expires` and `reason` |
| `POST /warnings/:id/extend` | its office | `based_on`, `reason`, and `outline`, `expires` or both |
| `POST /warnings/:id/cancel` | its office | `based_on`, and perhaps a `reason` |
| `GET /spillovers` | forecaster | The live warnings that are waiting for their office |
| `POST /warnings/:id/accept`, `/decline` | the neighbor | `based_on` |
| `GET /coverage?x=…&y=…` | anyone signed in | The warnings in effect at a point, and `until` when |
| `GET /warnings/:id`, `/warnings/:id/history` | anyone signed in | The warning as it is now, or all its versions and answers |
| `GET /offices`, `/zones`, `/warnings` | anyone signed in | Pages of `items`. Send `next` back as `?from=`, with a `limit` of up to 200 |
| `GET /healthz` | anyone | |

The map is flat, and its coordinates are whole numbers, such as meters, within 100,000,000 of 0. An
`outline` is a list of points around a convex shape, in either direction. Times are in RFC 3339.
`based_on` is the version that the forecaster was looking at. A refusal has an `error` code and a
`message`. A write that repeats an `Idempotency-Key` header isn't done twice.

## What's proved

- A version adds ground or time just when it's recorded as an extension, and an extension has a
  reason. Only a forecaster of the warning's office makes a version. This holds for every point on
  the map, and not only for corners.
- A new warning is in effect at once in its own office's zones and in unzoned ground, and nowhere
  else. Every neighbor that it reaches into is asked.
- An update or an extension puts the warning into effect nowhere new in a neighbor's zones, and for
  no longer. It takes away only what the new outline and expiration leave out.
- An answer adds coverage only if it's an acceptance, in the answering office's zones, and within
  the version that it names. Accepting the current version covers all of it there.
- The answer for a point has every warning that's in effect there, and no other.
- No route changes or removes a past version or answer, records one under another's name or at
  another time, or changes offices, zones or users without the administrator's role.
- No route makes zones overlap, or changes a zone that has a point of a live warning.

The proofs trust the library's store and sign-in.

## What's only tested

- The test of whether one point is in one polygon, which the proofs take as the meaning of "covers".
- Which neighbors an update or an extension asks, or stops asking, and that shapes which only touch
  don't count as overlapping. These are compared with plain models.
- That each route passes on the request's values and the stored zones, and writes its reply rightly,
  including the time in `until`.
- Tokens, who may read what, requests at the same time, retries, crashes and failing disks.
- Speed. At the limits in NOTES.md, with 10,000 live warnings, a point takes about 7 ms and the
  slowest extension about 250 ms (slow/largest.stet).
