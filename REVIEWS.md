# Reviews

## 2027-01-07, at ef092c3
No bug found.

### What I tried
All from a separate project that had added the package.
- 100,000 plans on 20,000 random catalogues, against my own search of every chain, written from
  SPEC.md and NOTES.md. Chains, ways home, round trips, reported hops and messages all matched
  exactly. The catalogues had ties, zero and huge accuracies, loops, repeats, odd codes, lookups that
  disagree, and points on edges, at the poles and on the antimeridian.
- A million entries as a complete graph of ties, a grid, a hub of one-way transformations and one
  entry repeated. Each took about 2 s or less, and the time grew in step with the size.
- A lookup that reads files, with one missing, and with 50 plans at once.
- Lookups that try to write through an open file, a task, a cleanup, shared state or a `readonly`
  operation's provider. None compiles.
- README.md's three samples, the demo, its advice on `must not panic`, and a caller's release.

### For the owner to decide
README.md or NOTES.md names each of these, so none is a bug. But each could hurt a user, and the
likeliest is first.

1. **A tie can cost the way home.** `a` and `b` both go from A to B at 5 mm, and only `b` can be run
   backward. `plan` picks `a` for its lower code, and `retrace` fails with `NoWayHome`, though `b` is
   just as accurate. A caller who retraces only after moving the points can't bring them back. Should
   a chain that can be retraced win a tie? See also the open question in NOTES.md.
2. **A catalogue that's replaced during a call gives a mixed chain, with no warning.** I replaced a
   lookup's files between two of its answers. The chain was `old-ab` and then `new-bz`, at 6 mm, which
   neither version has. The old one's is 2 mm, and the new one's 10 mm.
3. **The way home can run backward what the second lookup calls one-way.** The first lookup gave `t`,
   from A to B, a backward accuracy of 2 mm, and the second gave it none. `retrace` gave
   "B -> A by t reversed (2 mm)", which planning from B to A would refuse.
4. **The same mistyped system as source and target succeeds.** WSG84 to WSG84 has no hops and 0 mm of
   error, even with two lookups that have never heard of it.
5. **A chain that was built or edited by hand isn't checked.** One with the hops A -> B and C -> D
   retraces to D -> C and B -> A, gap and all. A caller who saves a chain for the way home has to
   rebuild it by hand.
6. **Two failures of a lookup pass for something else.** If a lookup plans for itself and doesn't
   catch `NoChain`, planning A to B fails with "no chain from A to Q", though A to B has a chain. If a
   second lookup fails with `NoLookup` for a system, that system's backward hops are silently left out.
7. **A lookup that invents systems without end fills memory** if the target is out of reach. Mine had
   taken 1.5 GB when I stopped it after 2 s.
