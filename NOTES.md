# Notes

## Open questions
SPEC.md is silent on these. Each has the answer that the service gives today.

- **Does an acceptance cover time that's added later?** SPEC.md only rules out added ground. Here
  it covers neither: it ends at the expiration that the neighbor saw, and they're asked again.
- **What about ground that's in no zone?** There's nobody to ask, and a gap in the map shouldn't
  leave people unwarned, so it's covered at once, like the home portion.
- **May a zone change under a live warning?** No. Any such change could extend the warning or take
  it away from people with no record, so the administrator waits until the warning has ended.
- **May a neighbor take back an answer?** No. They get a new say only when an extension adds ground
  or time in their zones.

## Rules that must always hold
1. An update never adds ground or time to a warning. Only an extension does, and the history shows
   it as one, with who made it and why.
2. Another office's warning never takes effect in our zones until one of our forecasters accepts it.
3. Our acceptance never covers ground that was added after the version that we saw.
4. The home portion of a warning is live at once, whatever the neighbors say.
5. Past versions never change, and are never lost.
6. Only our forecasters issue or revise our warnings, and only administrators assign zones.
