# Notes

## Open questions
Each has the answer that the service gives today.

- **Should the desk take fewer warnings, so that it can always cancel every one?** Rule 14 holds for
  any one warning, but not quite for all of them in turn. 256 MB has to take 60,000 with 64 corners,
  and canceling them all takes a little more than is left. The last 1% to 8% get 507 until the server
  is restarted. Long reasons, or many answers first, use the room sooner, and then it takes more memory.

### Settled
SPEC.md is silent on these, and the owner has confirmed each answer.

- **Does an acceptance cover time that's added later?** SPEC.md only rules out added ground. Here
  it covers neither: it ends at the expiration that the neighbor saw, and they're asked again.
- **What about ground that's in no zone?** There's nobody to ask, and a gap in the map shouldn't
  leave people unwarned, so it's covered at once, like the home portion.
- **May a zone change under a live warning?** No. Any such change could extend the warning or take
  it away from people with no record, so the administrator waits until the warning has ended.
  That holds even if it was declined there, or expires in 9999. Only its own office can cancel it.
- **May a neighbor take back an answer?** Yes, zone by zone. They may withdraw a zone, and accept one
  that they declined or withdrew.
- **What if the clock is set back past a warning's expiration?** It's live again, since the clock
  may have been fast. Rules 7 and 8 go by the clock. There are two catches:
  - If a zone under it changed meanwhile, it goes by the new map, with no record. Ground that was
    declined or withdrawn is covered if it's now at home or unzoned. A new neighbor isn't asked until
    the next revision. One that already had a spillover isn't asked about a new zone until an
    extension adds time, or ground in that zone, so they may show as accepted while some of their new
    ground goes unwarned. A zone that hasn't been asked about is listed as pending with no
    `asked_in`, and can't be answered.
  - If the step is a minute or less, readers may see it as live for that long, while nobody can
    revise, answer or cancel it.
- **How many live warnings may an office have?** Any number. So one runaway client can make
  `/spillovers` too large to send, and its neighbors then get 507 and have to page through
  `/warnings`. That takes about 600 warnings that each wait on 5,000 zones, or 3,000 to 5,000 that
  each reach 500 offices, and fewer on a crowded desk.
- **May old warnings leave memory?** No, so the desk fills in the end, and refuses new warnings
  until it's given more. README.md says when.
- **Is every zone of a saved, pending spillover pending?** Yes, since the office was asked as a
  whole, even if the last extension added nothing in that zone. What was accepted stays in effect.
- **How many answers may one warning have?** Any number, and each change saves them all again. So a
  warning that grew past the store's 64 MiB for one change couldn't be answered or canceled. That
  would take about 30,000 answers with the longest reason.
- **Should a cut work where it crosses the very tip of a fan?** Not always. Where the outline is
  less than 1 wide, it may have no whole-number point within 2 of a crossing, and any other point
  would break rule 1. That's `nothing_left`, even if the cut would keep nearly all of the warning.
  On a fan 40,000 long and 8,000 wide, it takes a crossing between 2 and 4 from the tip.
- **May a crossing move more than 2, to avoid a sliver over a border?** No. So a cut along a slanted
  border leaves one about 1 time in 20, and that neighbor is still asked.
- **May a warning with 500 versions be shrunk?** No. Its office has to cancel it and issue another.
- **What if an outline has come to only touch a zone that was accepted?** That zone still allows its
  border, and can't be withdrawn.

## Rules that must always hold
1. An update never adds ground or time to a warning. Only an extension does, and the history shows
   it as one, with who made it and why.
2. Another office's warning never takes effect inside one of our zones until one of our forecasters
   accepts that zone.
3. Our acceptance never covers ground that was added after the version that we saw.
4. The home portion of a warning is live at once, whatever the neighbors say.
5. Past versions never change, and are never lost.
6. Only our forecasters issue or revise our warnings, and only administrators assign zones.
7. A warning that has expired or been canceled gets no more versions or answers.
8. We're asked about all the ground and time that a warning adds inside our zones, however little,
   and can accept it while the warning is live.
9. Once we withdraw a zone, the warning is in effect nowhere inside it until one of our forecasters
   accepts that zone again.
10. An answer changes nothing inside a zone that it didn't answer.
11. The zone list has `until` just when some place inside that zone is covered, and gives the same
    time as that place does.
12. A cut across a warning of ordinary size and shape works the first time, whichever way the storm
    is heading.
13. A cut keeps every place that's more than 3 inside the outline and more than 3 to the left of the
    line, and no place more than 3 to its right.
14. However many warnings are issued, a live one can still be canceled, withdrawn or answered.
15. A read that's too large never makes anyone else's request fail.
16. A history that's read version by version has every version and answer once, just as the whole one
    shows it.

## Other rules
- A warning and a zone each include their border. A point on the border of several zones is covered
  if any one of them allows it. An outline that only touches a zone doesn't ask about it, but does
  keep that zone from being changed.
- A warning ends at the instant that it expires. Expiry goes by the machine's clock, but a
  cancellation outlasts a clock change.
- A warning has to expire before the year 10000, and has no other limit on how long it lasts.
- An outline is saved counterclockwise, without repeated points or points partway along an edge.
- An office may issue a warning that has no part in its own zones.
- A revision that isn't based on the latest version is refused.
- A cut never rounds a crossing to a point outside the outline, even the nearest, because of rule 1.
  Of the outline's points within 2, it takes the nearest that's on the line or to its left, or else
  the nearest. So a cut along a zone's border leaves no sliver in that zone, if it can help it.
- A rounded crossing that would make a dent, or be partway along an edge, is covered but isn't a
  corner. The limit of 64 is on the corners that remain.
- A cut with several faults is refused for the first of these: a bad body, `other_office`,
  `not_live`, `stale_version`, `nothing_left`, `too_many_corners`, and then an update's other errors.
- An extension may also give up ground or time, but is refused if it adds neither.
- All of a warning's ground in one office's zones is one spillover. Each of its zones has its own
  `asked_in` and status, and an extension makes one pending just when it adds ground or time inside
  it, even if it was withdrawn.
- A spillover is pending if any of its zones is, and otherwise has the status that they share, or is
  `mixed`. Its `asked_in` is their highest, so that can fall when an update leaves a zone.
- An answer is all or nothing. Without `zones` it's for the office's pending zones. A decline takes
  only pending zones, and a withdrawal any that aren't withdrawn.
- Accepting a declined or withdrawn zone is a reversal, and needs a reason. A request counts as one
  reversal however many zones it names, and an office gets 100 for each warning.
- A neighbor may answer about an earlier version, if nothing has been added since in the zones that
  they answer.
- An answer with several faults is refused for the first of these: a bad body (which includes a
  withdrawal's `needs_reason`), `not_live`, `no_spillover`, `already_answered`, `stale_version`, a
  reversal's `needs_reason`, and `too_many_reversals`.
- While a zone is asked about again, and if it's then declined, what was accepted there before stays
  in effect, as far as every version since has kept it, even if that's only a line or a point.
- A spillover's `last_accepted` is the latest version that the office accepted for any zone, even if
  none of it is left or it's been withdrawn. Only `/coverage` and the zone list say what's warned.
- `waiting` and an answer's `zones` are in the order of their codes.
- An answer that was saved before zones were asked separately counts for all of its office's zones,
  even those that the outline only touches. Each zone of such a warning starts with its office's
  status and `asked_in`.
- Ground or time that's given up and then added again needs a new acceptance.
- Anyone who's signed in can read every warning and its history, with the forecasters' names.
- An administrator can't act as a forecaster with their own token.
- A caller may use any number of idempotency keys. A full desk ignores a cancellation's key, so it
  doesn't refuse one that was used for another request.
- Offices are never removed or renamed. Removing a user revokes their token, and leaves their name in
  the history.
- There can be 500 offices and 5,000 zones. An outline has up to 64 corners, and a warning up to 500
  versions, after which it can still be answered or canceled. A code has up to 32 capital letters,
  digits or hyphens, a name or a hazard up to 100 characters, a reason up to 500, and a body 64 KiB.
  So an answer can name about 1,800 of the longest codes.
- Warnings are kept forever, in memory as well as on disk. Once they fill the disk, an issue, an
  update or an extension gets 507, and small answers and cancellations go on while a small reserve
  lasts.
