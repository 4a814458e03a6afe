# Notes

## Open questions
- **Does a lookup have to query SQL or HTTP as it goes?** It's a `readonly fn`, and Stet refuses its
  own `db.all` and `web.Client` there, even to read. So such a catalogue is loaded first. A plain `fn`
  would allow them, but then nothing would keep rule 6.
- **Should a lookup's failure be wrapped?** It's passed on unchanged. So if a lookup calls `plan` and
  lets that call's `NoChain` out, it passes for the outer call's, against rule 5. Wrapping it in a
  type of its own would stop that, but would change what every caller catches.
- **Is one lookup enough?** SPEC.md speaks of "lookups". The planner takes one function, and calls
  it for each system. An answer holds each transformation's accuracy and area, so they can't come
  from different versions of the catalogue.
- **Can a transformation be run backward?** SPEC.md only speaks of those "leaving" a system, and not
  every transformation has an inverse. So none is assumed, and a catalogue lists each direction.
- **What about an unknown accuracy?** Published catalogues have some, and SPEC.md has none. The
  caller has to give a figure or leave the transformation out. A 0 counts as exact.

## Rules that must always hold
1. My point is never moved by a transformation whose area of use excludes it.
2. The chain starts at my source and ends at my target, with no gaps, by hops from my catalogue.
3. The chain never visits a system twice.
4. No valid chain has a smaller summed error, and none with the same error has fewer hops. The
   accuracy that I'm told is the sum of the hops' own.
5. I'm told that there's no chain only if there is none, and then which hops were rejected and why.
6. Planning never changes my catalogue.
7. The order of my catalogue's entries has no say in which chain I get.

## Other rules
- Systems' codes are compared exactly, so "EPSG:4326" and "epsg:4326" are different systems.
- If the source is the target, the chain has no hops and 0 mm of error, and the lookup isn't asked.
- A system that the catalogue doesn't know is one that nothing leaves, and gives a plain `NoChain`.
- If chains tie on both error and hops, the one whose last hop has the lower code wins, compared as
  text, then the one whose last hop leaves the lower system, and then the one whose last hop's area
  has the lower `south`, `north`, `west` and `east`, in that order. If their last hops are the same,
  the hops before those decide in the same way.
- Longitudes 180°E and 180°W are one meridian. An area whose `west` equals its `east` is a single
  meridian, and the whole world runs from 180°W to 180°E.
- A pole is inside any area that reaches its latitude, whatever longitude the point is given.
- A point outside an area's longitudes is east or west of it by the nearer edge, and east on a tie.
- The same point is tested against every hop's area. It isn't shifted from one datum to the next.
- Systems are asked about in the order of their best chains. If two are reached with the same error
  and hops, by the same code from the same system, the lower one comes first.
- Rejected hops are listed by the system that they leave, in that order, and then in the lookup's
  order. One that's listed twice is reported twice.
- The search stops once it has the best chain to the target, so a lookup that would fail for a system
  beyond that is never asked. It has no limit of its own, so a catalogue has to be finite.
