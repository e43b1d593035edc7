# Reviews

## 2027-01-09, at 6a4d2bd
**No bug found.**

### For the owner to decide
1. **May choosing a span widen its cluster?** This is the open question in NOTES.md. Add W 0 to 2,
   X 1 to 4, Y 3 to 6 and Z 5 to 7, and lay out 0 to 7 with Z chosen. The ticket's rule gives W 0/3,
   X 1/3, Y 2/3, Z 0/3. The package keeps rule 11 and gives W 1/2, X 0/2, Y 1/2, Z 0/2, so W moves
   though it's nowhere near Z. README.md says so, and nothing is drawn on top of anything else.
2. **Should a previewed piece's members be listable?** Add "bridge" 0 to 9, "a" 0 to 3 and "b" 6 to 9,
   and preview removing "bridge". The first piece has a size of 1, but `keys_starting_in` its extent
   gives "bridge" and "a". README.md warns of it, but a caller who forgets to filter shows the removed
   span as a member.
3. **Should instants be accepted?** `add("instant", 3, 3)` is refused, as NOTES.md says. A log viewer
   has to give each event that took no time a length.
4. **Is it enough that `must not panic` programs can't use the package?** With Int points and a map
   that's claimed to be valid, a release refused every change, and every search but `get`, `size` and
   `depth_at`. README.md named only the changes, and is corrected in the next commit.
5. **Do float points need proofs?** README.md's `Day`, with F64 points and a method that calls `add`,
   fails `stet prove`, as README.md warns. Without the `is_valid()` claim, floats work.

### What I tried
All of it went through programs that import the package.
- About 240,000 random changes, with copies saved and restored, and 81,600 rounds of every search,
  against a model in Python that follows chains one overlap at a time. There were many ties, and 155
  choices that swapped columns. The 17 pairs of types had optional, variant and list keys, and points
  such as Ints at both limits, u64, i128, F32, Decimal, dates, arrays, boxes and records. Every answer
  agreed, and a release and a JavaScript build gave the same ones.
- A million spans in each of 11 shapes, such as one pile, one nest, one start and one end, and 200,000
  with tuple keys and points. Adding, previewing, laying out, resizing or removing all of them never
  took over 1.3 s. A rolling window of 1,000 spans took 14 MB after 100,000 adds, and after 10 million.
- A caller's own claims, that overlapping spans share no column and that a column is less than its
  count, were proved from the package's. `must only panic explicitly` was released with Int and F64.
- `stet prove` says that some steps are "not proved, since this program doesn't build their code". In
  a copy, I made the first of them false, and then made four slips in the code of views and layouts.
  It refused all five, so I found no gap behind that message.

## 2027-01-09, at c1d1ffb
**No bug found.** This review looked where the one above didn't, and that one's five items still stand.

### For the owner to decide
1. **The clash in item 1 above is common on the ticket's own data.** I scrolled a 300-base view over
   200,000 random reads, 10 bases at a time, past 150 chosen reads. With reads of 100 to 150 bases at
   30-fold coverage, 549 of the 6,301 frames that showed the chosen read had the swapped layout in place
   of the ticket's, and 68 of the 150 reads met one. Three other mixes of reads gave 4% to 8% of frames.
   The ticket's rule never needed more than one extra column, and the chosen read always had column 0.
2. **Should a map be savable with its order of adding?** A SpanMap has no JSON, and no call lists its
   keys in the order that they were added. Add "a" 5 to 9 and then "b" 0 to 9, and build a second map
   from the first's `layout`. They agree until "a" is resized to 0 to 9 in both. Then the first lays out
   a 0/2, b 1/2, and the second b 0/2, a 1/2. Both follow NOTES.md, but a caller who wants the same
   columns after a reload has to keep that order itself.
3. **Should README.md's costs mention very large points?** Add a span from "99999999" to a Text of 1 MB.
   Adding 100,000 short spans before it and removing them again then takes 4 s, where it takes 0.1 s if
   that Text is 1 KB. I can't think of a real user with such a point.

### What I tried
All of it went through programs that import the package.
- Those 22,690 frames, through a Python library that wraps the package, against a separate model of
  README.md's rules. All agreed, and so did 160 previews in those maps with the removals that followed.
- The ticket's cases 6 and 7 in Wasm and JavaScript releases. Both were right, in under half a second.
- README.md's two programs, and its drawing with "review" chosen, which print what it shows.
- 40,000 bookings from several cores at once through a locked port, 20,000 layouts of one Frozen map
  from several cores, and a copy that was stopped in the middle of an `add` by a memory limit. The
  counts added up, the layouts matched one core's, and the original map kept its spans.
- Borrowed and empty keys, a `()` key, a chosen key that's itself none, and resizing or removing spans
  while looping over an answer. Bool, Char, Duration, nanosecond Timestamp and 4 KB array points.
- Costs that the gate doesn't check. A million clusters, or a preview with a million pieces, took 0.2 s,
  and a choice that swaps columns along a chain of a million took 0.16 s. Keys that differ only in their
  high bits, 400-byte keys, 2 KB points, and growing and shrinking across the size at which the hash
  maps are rebuilt were all quick.
- Releases that make every call under `must only panic explicitly`, with Text, Moment, Date, u32,
  `(Text, Int)` and `(Text, F64)` points. All passed, and so did `stet prove deps` in an importer.
- An importer can't interpolate a `Placement` with Text keys, or a `Cluster` with Text points, but can
  with Ints. That's Stet's rule for a library's records that hold strings (`stet doc 2.9`).
