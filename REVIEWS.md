# Reviews

## 2027-01-07, at ef092c3
No bug found.

### What I tried
All from a separate project that had added the package.
- 100,000 plans on 20,000 random catalogues, against my own search of every chain, written from
  SPEC.md and NOTES.md. Chains, ways home, round trips, reported hops and messages all matched
  exactly. The catalogues had ties, zero and huge accuracies, loops, repeats, odd codes, lookups that
  disagree, and points on edges, at the poles and on the antimeridian.
- A million entries as a complete graph of ties, a grid, a hub of one-way transformations and one
  entry repeated. Each took about 2 s or less, and the time grew in step with the size.
- A lookup that reads files, with one missing, and with 50 plans at once.
- Lookups that try to write through an open file, a task, a cleanup, shared state or a `readonly`
  operation's provider. None compiles.
- README.md's three samples, the demo, its advice on `must not panic`, and a caller's release.

### For the owner to decide
README.md or NOTES.md names each of these, so none is a bug. But each could hurt a user, and the
likeliest is first.

1. **A tie can cost the way home.** `a` and `b` both go from A to B at 5 mm, and only `b` can be run
   backward. `plan` picks `a` for its lower code, and `retrace` fails with `NoWayHome`, though `b` is
   just as accurate. A caller who retraces only after moving the points can't bring them back. Should
   a chain that can be retraced win a tie? See also the open question in NOTES.md.
2. **A catalogue that's replaced during a call gives a mixed chain, with no warning.** I replaced a
   lookup's files between two of its answers. The chain was `old-ab` and then `new-bz`, at 6 mm, which
   neither version has. The old one's is 2 mm, and the new one's 10 mm.
3. **The way home can run backward what the second lookup calls one-way.** The first lookup gave `t`,
   from A to B, a backward accuracy of 2 mm, and the second gave it none. `retrace` gave
   "B -> A by t reversed (2 mm)", which planning from B to A would refuse.
4. **The same mistyped system as source and target succeeds.** WSG84 to WSG84 has no hops and 0 mm of
   error, even with two lookups that have never heard of it.
5. **A chain that was built or edited by hand isn't checked.** One with the hops A -> B and C -> D
   retraces to D -> C and B -> A, gap and all. A caller who saves a chain for the way home has to
   rebuild it by hand.
6. **Two failures of a lookup pass for something else.** If a lookup plans for itself and doesn't
   catch `NoChain`, planning A to B fails with "no chain from A to Q", though A to B has a chain. If a
   second lookup fails with `NoLookup` for a system, that system's backward hops are silently left out.
7. **A lookup that invents systems without end fills memory** if the target is out of reach. Mine had
   taken 1.5 GB when I stopped it after 2 s.

## 2027-01-07, at 4ec81f1
No bug found. This review looked where the one above didn't.

### What I tried
All from a clone, or from separate projects that had added the package.
- Every question that the lookups are asked, in order, and which failure is met first. I compared
  50,000 plans, on catalogues of up to 50 systems, with my own model of NOTES.md. The questions, chains
  and messages all matched, including 8,830 failed lookups and 1,017 messages that show only ten hops.
- The same plans built as JavaScript, with codes that sort differently in UTF-8 and UTF-16. They
  matched too. The package's tests pass as JavaScript, and so do the 67 that can run as Wasm.
- Lookups that are stored functions, go through a caller's generic function, fail in two different
  ways, or read open files, folders, CSV and JSON. All work. Eight that would change a file or a folder
  are refused.
- Many small plans, and shapes that can slow a search. A short plan and its way home take about 2 µs,
  even in a catalogue of a million entries. A plan through a hub of 9,000 takes about 0.5 ms. Codes of
  2 KB, 200,000 ties in a row, a million entries that keep improving on each other, and a million
  one-way hops to retrace each took under 2 s.
- Publishing the package, and adding that release to a program. A caller's own claim that every hop
  includes the point is proved and released, with a lookup in memory or over a file. A false claim,
  about a lookup that plans for itself, is refused.

### For the owner to decide
These are in addition to the seven above. None breaks SPEC.md, README.md or NOTES.md, so none is a
bug. But each could hurt a user, and the likeliest is first.

1. **A long message can leave out the only hop that matters.** A has ten hops to dead ends and then
   `need`, to M, and all exclude the point. M goes on to B. The message for A to B shows the ten dead
   ends and "and 1 more". Only `rejected` has `need`, the one hop whose area is to blame.
2. **A message can point to the wrong cause.**
   - A to B says "for this point" when the only rejected hop goes to a dead end, and no point would
     have a chain.
   - A to B says "the catalogue doesn't link them" when a one-way transformation goes from B to A and
     excludes the point. So does ETRS89 to OSGB36 when `ostn15` can be run backward, but the caller
     left out the second lookup.
   - If the second lookup lists only what can be run backward, a target that only one-way
     transformations arrive at can be called unknown, though the first lookup lists a hop to it.
3. **Lookups that ignore case give a worse chain, with no warning.** `ostn15` goes from OSGB36 to
   ETRS89 at 30 mm, or 40 mm backward, and `rough` goes the other way at 5000 mm. ETRS89 to OSGB36 is
   40 mm, but "etrs89" to OSGB36 is 5000 mm. Both lookups answered for "etrs89", and the second one's
   entry was skipped as listed under the wrong system. "osgb36" to OSGB36 goes out and back, at 70 mm.
   The ticket settles the skipping, but README.md doesn't say that codes are compared exactly.
4. **An unknown accuracy that's loaded as 0 beats every real one.** `ballpark` at 0 mm wins over `grid`
   at 30 mm, and the chain is called exact. Only NOTES.md says that the caller has to supply a figure.
5. **An area with `west` and `east` swapped covers the rest of the globe.** One from 20°E to 10°E was
   used for a point at 0°. It can't be told from an area that crosses the antimeridian.
6. **A chain can't be saved as JSON as it is,** which makes the fifth gap above likelier. A caller's
   record that holds a `Chain` can't be declared `is Json`, since `Hop` has no line for that format.
   So a job that brings its points home in a later run has to copy each field out and back. README.md
   doesn't say so.
7. **A catalogue in memory can change during a call too,** as files can in the second gap above. My
   lookup waited and then read shared state, which another task changed. The chain had one hop from
   each version. README.md's "Where the proofs stop" gives a catalogue in memory as the safe case.
