#!/bin/sh
# Adds the package to a new program that uses every call with several types of points, and checks
# that the program passes its own proofs, can be released, and runs. None of its claims rests on the
# package's, so it mustn't be made to prove any of those, some of which are false for a point that
# can hold a NaN. This script starts in the package's folder.
set -eu

package=$PWD
work=$(mktemp -d)
trap 'rm -rf "$work"' EXIT
cd "$work"
stet new app tool empty
cd app
stet add "$package" local/clusters > added 2>&1 || { cat added; exit 1; }

# Its explicit panics are ruled out by claims, and a user should be warned of nothing else.
grep 'calls of `panic`' added
if grep -E 'unproved|may not terminate' added; then exit 1; fi

# For Track's claims, the prover tries some of the package's before it does without them, which takes
# two minutes for all these types. So they're only written if slow/importer.sh asks for them.
mode=${1-}
slow_claim() {
  if [ "$mode" = all-claims ]; then echo "claim $1"; fi
}

cat > src/main.stet <<END
import local/clusters { Span, SpanMap }

data Version { major: Int, minor: Int }

Version is Ordered

// This claim has nothing to do with the package.
fn columns(depth: Int) -> Int {
  claim result >= 1

  max(depth, 1)
}

// These claims are on a type that holds a map, and on the functions that make each call.
type Track<P: Ordered + Copy + Owned> { map: SpanMap<Text, P>, edits: Int }
  $(slow_claim '@edits >= 0')

fn Track.add_bridged_pair(edit self, a: P, b: P, c: P, d: P) {
  $(slow_claim 'if succeeds { @edits == old @edits + 4 }')

  @map.add("left", a, b)
  @map.add("right", c, d)
  @map.add("bridge", a, b)
  @map.resize("bridge", a, d)
  @edits += 4
}

fn Track.counts(self, b: P, c: P, window: Span<P>) -> List<Int> {
  $(slow_claim 'result.size == 6')

  [
    @map.size(),
    columns(@map.depth_at(c)),
    @map.cluster_of("left")?.size else 0,
    @map.cluster_at(b)?.depth else 0,
    @map.clusters_in(window).size,
    @map.preview_removal("bridge")?.size else 0,
  ]
}

fn Track.view(self, b: P, window: Span<P>) -> List<Int> {
  $(slow_claim 'result.size == 5')

  [
    @map.keys_in(window).size,
    @map.keys_at(b).size,
    @map.peak_in(window)?.depth else 0,
    @map.layout(window).count(each => each.column == 0),
    @map.layout_choosing(window, "bridge").count(each => each.column == 0),
  ]
}

fn Track.split(edit self, window: Span<P>) -> Text {
  $(slow_claim '@edits == old @edits + 1')

  _ = @map.remove("bridge")
  @edits += 1
  "{@map.clusters().size} {@map.keys_starting_in(window).join(" ")}"
}

// Takes four points in ascending order.
fn report<P: Ordered + Copy + Owned>(a: P, b: P, c: P, d: P) {
  var track = Track<P> { map: SpanMap.new(), edits: 0 }
  track.add_bridged_pair(a, b, c, d)
  window = track.map.get("bridge") else panic("it was added")
  counts = track.counts(b, c, window)
  view = track.view(b, window)
  Console.print("{counts} {view} {track.split(window)}")
}

fn version(major: Int, minor: Int) -> Version { Version { major, minor } }

fn main() {
  noon = Moment.epoch() + 12h
  report(1, 2, 3, 4)
  report(-0.5, 0.0, 0.5, F64.infinity())
  report<Text>("a", "ab", "b", "c")
  report((1, 5), (1, 9), (2, 0), (2, 1))
  report<(Text, F64)>(("x", 5.0), ("x", 9.0), ("y", 0.0), ("y", 1.0))
  report<List<F64>>([], [0.0], [0.0, 0.5], [1.0])
  report(noon, noon + 1h, noon + 2h, noon + 3h)
  report(version(1, 9), version(1, 10), version(2, 0), version(2, 1))
}
END

stet prove --thorough

# A release proves more: every claim that a `must` line in the package rests on.
stet release
out/main > printed
for _ in 1 2 3 4 5 6 7 8; do echo "[3, 2, 3, 2, 1, 2] [3, 1, 2, 2, 1] 2 left right"; done | diff - printed
