# Notes

## Open questions
- **Should a lookup's own `NoChain` still reach the caller unwrapped?** A lookup that plans for itself,
  and doesn't catch `NoChain`, fails with it. Planning then stops with that failure, as with any other,
  so the caller sees a "no chain" after a lookup has failed, which rule 11 could be read to forbid. It's
  kept, since it's the lookup's failure and not the planner's answer, and wrapping it in a new type
  would stop calls with one lookup from building. It names the lookup's source and target.

## Rules that must always hold
They all hold whether or not hops may run backward, and for a way home as for a planned chain.

1. My point is never moved by a transformation whose area of use excludes it.
2. The chain starts at my source and ends at my target, with no gaps, by hops from my catalogue.
3. The chain never visits a system twice.
4. No valid chain has a smaller summed error than one that I plan, and none with the same error has
   fewer hops. The accuracy that I'm told is the sum of the hops' own, as travelled.
5. The planner tells me that there's no chain only if there is none, and then which hops were rejected
   and why.
6. Planning never changes my catalogue.
7. The order of my catalogue's entries has no say in which chain I get.
8. A transformation is never run backward unless my catalogue says that it can be, and a hop is marked
   as backward exactly when it is.
9. The way home uses the very transformations that took my point out, and no others.
10. Retracing the way home gives me my first chain again, exactly.
11. I never get a chain, or "no chain", once a lookup has failed, or the second has given a misfiled
    entry. A lookup that I pass is never taken for one that I left out.
12. If any chain that ties with mine on error and hops can be retraced, so can mine.
13. A way home never has a gap, whatever chain I retrace.
14. A saved chain reads back exactly.

## Other rules
### The catalogue
- The caller supplies a figure for an unknown accuracy. A 0 counts as exact.
- In planning, forward hops come only from the first lookup, and backward hops only from the second,
  even if the two disagree. A transformation's area of use is the same both ways.
- Every answer of the second lookup is checked for misfiled entries, even the last one, about the
  target. Nothing more is asked once one is found.
- Systems are asked about in the order of their best chains. If two are reached with the same error,
  hops, one-way hops and backward hops, by the same code from the same system, the lower one comes
  first.
- Each lookup is asked about a system at most once, the first before the second.
- A lookup's failure reaches the caller unwrapped, even a `NoChain` from its own planning.
- If the source is the target, the chain has no hops and 0 mm of error, and no lookup is asked.
- The search stops once it has the best chain to the target, so a lookup that would fail for the
  target, or for a system beyond it, is never asked. It has no limit of its own, so a catalogue has to
  be finite.

### Ties
- If chains tie on both error and hops, the one with fewer one-way hops wins, and then the one with
  fewer backward hops. A hop is one-way if the entry that it's planned from gives no backward accuracy.
- If they tie on that too, the one whose last hop has the lower code wins, compared as text, then the
  one whose last hop leaves the lower system as travelled, and then the one whose last hop's area has
  the lower `south`, `north`, `west` and `east`, in that order. If their last hops are level, the hops
  before those decide in the same way.
- Of two hops that are level on all that, the one that's more accurate in its unused direction wins.
- All of that is so with or without a second lookup.

### Areas
- Longitudes 180°E and 180°W are one meridian. An area whose `west` equals its `east` is a single
  meridian, and the whole world runs from 180°W to 180°E.
- A pole is inside any area that reaches its latitude, whatever longitude the point is given.
- A point outside an area's longitudes is east or west of it by the nearer edge, and east on a tie.
- The same point is tested against every hop's area. It isn't shifted from one datum to the next.

### With no chain
- Hops that an area rejected come first. They go by the system that they leave, in the order of
  asking. A system's forward hops come before its backward ones, each in their lookup's order.
- Then come the one-way transformations whose area includes the point, that arrive at a system that
  the point can get to, and leave one that it can't. They go by the system of arrival, in the order of
  asking, and then in the second lookup's order. No other one-way transformation is reported as a
  backward hop.
- Anything that's listed twice is reported twice.
- The message says "for this point" only if an area rejected some hop, even one that it doesn't show.
- If more than ten are reported, of both kinds together, the message shows ten: first those that would
  end at the target, then the others, each group in the order above. It ends "; and N more".
- With a second lookup, both are lastly asked about the target, whatever the first one answers. If
  neither lists anything, and no reported hop ends there, the target is unknown. The failure keeps
  what it reports, but its message says only that the catalogue doesn't know the target.
- An unknown source gives a plain `NoChain`, and so does an unknown target without a second lookup.

### The way home
- It has the chain's transformations in the opposite order, each run the other way, even where
  planning the return would find a more accurate chain. A chain with no hops retraces to itself.
- Each hop goes home by the entry that it was planned from. That entry alone says whether it can, and
  how accurately, whatever the other lookup or another entry with the same code says.
- With no gap, `NoWayHome` has every one-way transformation of the chain, in the order that the way
  home would meet them. Its message shows the first ten, and then ends "; and N more".
