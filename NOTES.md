# Notes

## Open questions
SPEC.md is silent on these. Each has the answer that the service gives today.

- **Does an acceptance cover time that's added later?** SPEC.md only rules out added ground. Here
  it covers neither: it ends at the expiration that the neighbor saw, and they're asked again.
- **What about ground that's in no zone?** There's nobody to ask, and a gap in the map shouldn't
  leave people unwarned, so it's covered at once, like the home portion.
- **May a zone change under a live warning?** No. Any such change could extend the warning or take
  it away from people with no record, so the administrator waits until the warning has ended.
  That holds even if it was declined there, or expires in 9999. Only its own office can cancel it.
- **May a neighbor take back an answer?** No. They get a new say only when an extension adds ground
  or time in their zones.
- **What if the clock is set back past a warning's expiration?** It's live again, since the clock
  may have been fast. Rules 7 and 8 go by the clock. There are two catches:
  - If a zone under it changed meanwhile, it goes by the new map, with no record. Ground that was
    declined is covered if it's now at home or unzoned. A new neighbor isn't asked until the next
    revision. One that already had a spillover isn't asked until an extension adds time, or ground
    in their zones, so they may show as accepted while some of their new ground goes unwarned. The
    alternative is that a zone change makes the expired warnings under it stay ended.
  - If the step is a minute or less, readers may see it as live for that long, while nobody can
    revise, answer or cancel it.
- **How many live warnings may an office have?** Any number. So one runaway client can make
  `/spillovers` too large to send, and its neighbors then get 507 and have to page through
  `/warnings`. That takes between 3,000 and 5,000 warnings that each reach 500 offices. The
  alternatives are a quota, which could refuse a real warning, or sending that list in pages.
- **May old warnings leave memory?** No, so the desk fills in the end, and refuses new warnings
  until it's given more. 256 MB holds about 120,000 that have one version and 64 corners. The
  alternative is to keep those that have ended only on disk.

## Rules that must always hold
1. An update never adds ground or time to a warning. Only an extension does, and the history shows
   it as one, with who made it and why.
2. Another office's warning never takes effect in our zones until one of our forecasters accepts it.
3. Our acceptance never covers ground that was added after the version that we saw.
4. The home portion of a warning is live at once, whatever the neighbors say.
5. Past versions never change, and are never lost.
6. Only our forecasters issue or revise our warnings, and only administrators assign zones.
7. A warning that has expired or been canceled gets no more versions or answers.
8. We're asked about all the ground and time that a warning adds inside our zones, however little,
   and can accept it while the warning is live.

## Other rules
- A warning and a zone each include their border. A point on the border of several zones is covered
  if any one of them allows it. An outline that only touches a zone is no spillover, but does keep
  that zone from being changed.
- A warning ends at the instant that it expires. Expiry goes by the machine's clock, but a
  cancellation outlasts a clock change.
- A warning has to expire before the year 10000, and has no other limit on how long it lasts.
- An outline is saved counterclockwise, without repeated points or points partway along an edge.
- An office may issue a warning that has no part in its own zones.
- A revision that isn't based on the latest version is refused.
- An extension may also give up ground or time, but is refused if it adds neither.
- All of a warning's ground in one office's zones is one spillover, with one answer.
- A neighbor may answer about an earlier version, if nothing has been added in their zones since.
- While a neighbor is asked again, and if they then decline, what they accepted before stays in
  effect, as far as every version since has kept it. The spillover's `last_accepted` names that
  version even if none of it is left, so only `/coverage` says whether a point is warned.
- Ground or time that's given up and then added again needs a new acceptance.
- Anyone who's signed in can read every warning and its history, with the forecasters' names.
- An administrator can't act as a forecaster with their own token.
- Offices are never removed or renamed. Removing a user revokes their token, and leaves their name in
  the history.
- There can be 500 offices and 5,000 zones. An outline has up to 64 corners, and a warning up to 500
  versions, after which it can still be answered or canceled. A code has up to 32 capital letters,
  digits or hyphens, a name or a hazard up to 100 characters, a reason up to 500, and a body 64 KiB.
- Warnings are kept forever, in memory as well as on disk. Once they fill either, an issue, an
  update or an extension gets 507. Answers and cancellations go on while a small reserve lasts.
