# Notes

## Rules that must always hold
1. An update never adds ground or time to a warning. Only an extension does, and the history shows
   it as one, with who made it and why.
2. Another office's warning is in effect inside one of our zones only if one of our forecasters has
   accepted that zone, and we haven't withdrawn it since.
3. Our acceptance never covers ground or time that was added after the version that we saw, even if
   the warning once had it and gave it up.
4. The home portion of a warning is live at once, whatever the neighbors say.
5. Past versions never change, and are never lost. A history that's read version by version has every
   version and answer once, just as the whole one shows it.
6. Only our forecasters issue or revise our warnings, and only administrators assign zones.
7. A warning that has expired or been canceled gets no more versions or answers.
8. We're asked about all the ground and time that a warning adds inside our zones, however little,
   and can accept it while the warning is live.
9. An answer changes nothing inside a zone that it didn't answer.
10. The zone list has `until` just when some place inside that zone is covered, and gives the same
    time as that place does.
11. A cut across a warning of ordinary size and shape works the first time, whichever way the storm
    is heading.
12. A cut keeps every place that's more than 3 inside the outline and more than 3 to the left of the
    line, and no place more than 3 to its right.
13. However many warnings are issued, any one that's live can still be canceled, withdrawn or
    answered.
14. A read that's too large never makes anyone else's request fail.

README.md gives the limits of the last two, under "A crowded desk".

## Other rules

### The map
- A warning and a zone each include their border. A point on the border of several zones is covered
  if any one of them allows it.
- A zone that an outline only touches can't be answered. If it was accepted before the outline drew
  back, it still allows its border.
- A zone can't be added, changed or removed while a live warning so much as touches it, even one that
  was declined there or expires in 9999.
- An outline is saved counterclockwise, without repeated points or points partway along an edge.

### Revisions
- An office may issue a warning that has no part in its own zones.
- A revision that isn't based on the latest version is refused.
- An extension may also give up ground or time, but is refused if it adds neither.
- Of the outline's points within 2 of a crossing, a cut takes the nearest that's on the line or to
  its left, or else the nearest. So a cut along a zone's border leaves no sliver in that zone if it
  can help it. Along a slanted border it leaves one about 1 time in 20, and that neighbor is still
  asked.
- A rounded crossing that would make a dent, or be partway along an edge, is covered but isn't a
  corner. The limit of 64 is on the corners that remain.
- A cut with several faults is refused for the first of these: a bad body, `other_office`,
  `not_live`, `stale_version`, `nothing_left`, `too_many_corners`, and then an update's other errors.

### Spillovers and answers
- An extension makes a neighbor's zone pending just when it adds ground or time inside it. While it's
  pending again, and if it's then declined, what was accepted there before stays in effect, as far as
  every version since has kept it, even if that's only a line or a point.
- A spillover is pending if any of its zones is, and otherwise has the status that they share, or is
  `mixed`. Its `asked_in` is their highest, so that can fall when an update leaves a zone.
- A spillover's `last_accepted` is the latest version that the office accepted for any zone, even if
  none of it is left or it's been withdrawn. Only `/coverage` and the zone list say what's warned.
- An answer is all or nothing. A decline takes only pending zones, an acceptance any that aren't
  accepted, and a withdrawal any that aren't withdrawn.
- Accepting a declined or withdrawn zone is a reversal. A request counts as one reversal however many
  zones it names.
- A neighbor may answer about an earlier version, if nothing has been added since in the zones that
  they answer.
- An answer with several faults is refused for the first of these: a bad body (which includes a
  withdrawal's `needs_reason`), `not_live`, `no_spillover`, `already_answered`, `stale_version`, a
  reversal's `needs_reason`, and `too_many_reversals`.
- `waiting` and an answer's `zones` are in the order of their codes.
- In a warning that was saved before zones were asked separately, each zone starts with its office's
  status and `asked_in`, so all are pending if the office was. An answer from then counts for all of
  its office's zones, even those that the outline only touches.

### Time
- A warning ends at the instant that it expires, by the machine's clock. If the clock is set back
  past that, the warning is live again, unless it was canceled. Rules 7 and 8 go by the clock too.
- If a zone changed under such a revived warning, it goes by the new map, with no record. Ground that
  was declined or withdrawn is covered if it's now at home or unzoned. A new neighbor isn't asked
  until the next revision. One that already had a spillover isn't asked about a new zone until an
  extension adds time, or ground in that zone. A zone that hasn't been asked about is listed as
  pending with no `asked_in`, and can't be answered.
- If the clock steps back by a minute or less, readers may see a warning as live for that long, while
  nobody can revise, answer or cancel it.

### People
- Anyone who's signed in sees the forecasters' names in a history. Removing a user revokes their
  token, and leaves their name there.
- An administrator can't act as a forecaster with their own token.
- Offices are never removed or renamed.
- A caller may use any number of idempotency keys. A full desk ignores a cancellation's key, so it
  doesn't refuse one that was used for another request.
