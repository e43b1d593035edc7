# Reviews

## 2027-01-09, at 6a4d2bd
**No bug found.**

### For the owner to decide
1. **May choosing a span widen its cluster?** This is the open question in NOTES.md. Add W 0 to 2,
   X 1 to 4, Y 3 to 6 and Z 5 to 7, and lay out 0 to 7 with Z chosen. The ticket's rule gives W 0/3,
   X 1/3, Y 2/3, Z 0/3. The package keeps rule 11 and gives W 1/2, X 0/2, Y 1/2, Z 0/2, so W moves
   though it's nowhere near Z. README.md says so, and nothing is drawn on top of anything else.
2. **Should a previewed piece's members be listable?** Add "bridge" 0 to 9, "a" 0 to 3 and "b" 6 to 9,
   and preview removing "bridge". The first piece has a size of 1, but `keys_starting_in` its extent
   gives "bridge" and "a". README.md warns of it, but a caller who forgets to filter shows the removed
   span as a member.
3. **Should instants be accepted?** `add("instant", 3, 3)` is refused, as NOTES.md says. A log viewer
   has to give each event that took no time a length.
4. **Is it enough that `must not panic` programs can't use the package?** With Int points and a map
   that's claimed to be valid, a release refused every change, and every search but `get`, `size` and
   `depth_at`. README.md named only the changes, and is corrected in the next commit.
5. **Do float points need proofs?** README.md's `Day`, with F64 points and a method that calls `add`,
   fails `stet prove`, as README.md warns. Without the `is_valid()` claim, floats work.

### What I tried
All of it went through programs that import the package.
- About 240,000 random changes, with copies saved and restored, and 81,600 rounds of every search,
  against a model in Python that follows chains one overlap at a time. There were many ties, and 155
  choices that swapped columns. The 17 pairs of types had optional, variant and list keys, and points
  such as Ints at both limits, u64, i128, F32, Decimal, dates, arrays, boxes and records. Every answer
  agreed, and a release and a JavaScript build gave the same ones.
- A million spans in each of 11 shapes, such as one pile, one nest, one start and one end, and 200,000
  with tuple keys and points. Adding, previewing, laying out, resizing or removing all of them never
  took over 1.3 s. A rolling window of 1,000 spans took 14 MB after 100,000 adds, and after 10 million.
- A caller's own claims, that overlapping spans share no column and that a column is less than its
  count, were proved from the package's. `must only panic explicitly` was released with Int and F64.
- `stet prove` says that some steps are "not proved, since this program doesn't build their code". In
  a copy, I made the first of them false, and then made four slips in the code of views and layouts.
  It refused all five, so I found no gap behind that message.
