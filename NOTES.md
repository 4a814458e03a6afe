# Notes

## Open questions
- **Is one lookup enough?** SPEC.md speaks of "lookups". The planner takes one function, and calls
  it for each system. An answer holds each transformation's accuracy and area, so they can't come
  from different versions of the catalogue.
- **Can a transformation be run backward?** SPEC.md only speaks of those "leaving" a system, and not
  every transformation has an inverse. So none is assumed, and a catalogue lists each direction.
- **What about an unknown accuracy?** Published catalogues have some, and SPEC.md has none. The
  caller has to give a figure or leave the transformation out. A 0 counts as exact.

## Rules that must always hold
1. My point is never moved by a transformation whose area of use excludes it.
2. The chain starts at my source and ends at my target, with no gaps, by hops from my catalogue.
3. The chain never visits a system twice.
4. No valid chain has a smaller summed error, and none with the same error has fewer hops. The
   accuracy that I'm told is the sum of the hops' own.
5. I'm told that there's no chain only if there is none, and then which hops were rejected and why.
6. Planning never changes my catalogue.
