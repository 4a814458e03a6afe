# Notes

## Rules that must always hold
1. My point is never moved by a transformation whose area of use excludes it, going out or coming home.
2. A chain runs from my source to my target, by hops from my catalogue, and its way home runs back.
   Neither visits a system twice. No chain that I'm given has a gap, whatever chain I retrace.
3. No valid chain has a smaller summed error than one that I plan, and none with the same error has
   fewer hops. If any that ties with mine on both can be retraced, so can mine.
4. The accuracy that I'm told, out or home, is the sum of the hops' own, as travelled.
5. The planner tells me that there's no chain only if there is none, and then which hops were rejected
   and why.
6. Once a lookup has failed, or the second has given a misfiled entry, the planner gives me neither a
   chain nor a "no chain" of its own. A lookup that I pass is never taken for one that I left out.
7. Planning never changes my catalogue.
8. The order of my catalogue's entries has no say in which chain I get.
9. A transformation is never run backward, out or home, unless my catalogue says that it can be, and a
   hop is marked as backward exactly when it is.
10. The way home uses the very transformations that took my point out, and no others. Retracing it
    gives me my first chain again, exactly.
11. A saved chain reads back exactly.

## Other rules
### The catalogue
- A transformation's area of use is the same both ways. In a hop, `backward_accuracy_mm` is the accuracy
  in the direction that isn't used.
- Systems are asked about in the order of their best chains. If two are reached with the same error,
  hops, one-way hops and backward hops, by the same code from the same system, the lower one comes
  first.
- The search stops once it has the best chain to the target, so neither lookup is then asked about the
  target or a system beyond it. If the source is the target, no lookup is asked at all, and the chain
  has no hops and 0 mm of error.
- With no chain and two lookups, both are lastly asked about the target, whatever the first one
  answers.
- Every answer of the second lookup is checked for misfiled entries, even those that are one-way or
  exclude the point. Nothing more is asked once one is found.

### Ties
Chains that tie on error and hops go by their one-way hops and then their backward ones, as README.md
says. A hop is one-way if the entry that it's planned from gives no backward accuracy. If that leaves
them level, the last place where their hops differ decides, and the first of these that differs wins:

1. The lower code, compared as text.
2. The lower system that the hop leaves, as travelled.
3. The area with the lower `south`, `north`, `west` and `east`, in that order.
4. The smaller error in the direction that isn't used.

### Areas
- Longitudes 180°E and 180°W are one meridian. An area whose `west` equals its `east` is a single
  meridian, and the whole world runs from 180°W to 180°E.
- A pole is inside any area that reaches its latitude, whatever longitude the point is given.
- A point outside an area's longitudes is east or west of it by the nearer edge, and east on a tie.
- The same point is tested against every hop's area. It isn't shifted from one datum to the next.

### With no chain
- Hops that an area rejected come first. They go by the system that they leave, in the order of
  asking. A system's forward hops come before its backward ones, each in their lookup's order.
- Then come the one-way transformations whose area includes the point, that arrive at a system that
  the point can get to, and leave one that it can't. They go by the system of arrival, in the order of
  asking, and then in the second lookup's order. No other one-way transformation is reported as a
  backward hop.
- Anything that's listed twice is reported twice.
- The message says "for this point" only if an area rejected some hop, even one that it doesn't show.
- If more than ten are reported, of both kinds together, the message shows ten: first those that would
  end at the target, then the others, each group in the order above. It ends "; and N more".
- The target is unknown exactly when there are two lookups, neither lists anything for it, and no
  reported hop ends there. The failure keeps what it reports, but its message says only that the
  catalogue doesn't know the target. A source is never called unknown.

### The way home
- A chain with no hops retraces to itself.
- `retrace` ignores a chain's total, and lets it visit a system twice. A gap counts hops from 1.
- `NoWayHome` has the one-way transformations in the order that the way home would meet them. Its
  message shows the first ten, and then ends "; and N more".

### Saving
- Each value is a JSON object with a member for each field, and a one-way transformation has no
  `backward_accuracy_mm`.
- A chain's total is in quotes, since it may not fit in an `Int`. A hop's accuracies are plain numbers,
  so a tool in JavaScript may round one that has over 15 digits.
- Reading refuses a negative total, but doesn't compare the total with the hops, or look for gaps.
