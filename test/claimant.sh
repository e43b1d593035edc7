#!/bin/sh
# Checks that a program can rest a claim of its own on the package's, with Text points. It then has
# to prove those claims again for Text. This script starts in the package's folder.
set -eu

package=$PWD
work=$(mktemp -d)
trap 'rm -rf "$work"' EXIT
cd "$work"
stet new app tool empty
cd app
stet add "$package" local/clusters

cat > src/main.stet <<'END'
import local/clusters { SpanMap }

fn shelve(edit shelf: SpanMap<Text, Text>, first: Text, last: Text) {
  proved require shelf.is_valid()
  claim if succeeds { shelf.depth_at(first) >= 0 }
  claim if succeeds and shelf.cluster_of("atlas") returns found { found is not none }

  shelf.add("atlas", first, last)
}

fn main() {
  var shelf = SpanMap<Text, Text>.new()
  shelve(edit shelf, "a", "m")
}
END

stet prove --thorough
