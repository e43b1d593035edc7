#!/bin/sh
# Checks that a program can rest claims of its own on each call's. It then has to prove those again
# for its points, which are Texts unless the arguments give another type and two points of it. This
# script starts in the package's folder.
set -eu

[ $# -gt 0 ] || set -- Text '"a"' '"m"'

package=$PWD
work=$(mktemp -d)
trap 'rm -rf "$work"' EXIT
cd "$work"
stet new app tool empty
cd app
stet add "$package" local/clusters

cat > src/main.stet <<'END'
import local/clusters { Cluster, Placement, Span, SpanMap }

type Track<P: Ordered + Copy + Owned> { map: SpanMap<Text, P> }
  claim @map.is_valid()

fn Track.add(edit self, name: Text, span: Span<P>) {
  claim if succeeds { @map.get(name) == span and @map.depth_at(span.start) >= 0 }
  claim if succeeds and @map.cluster_of(name) returns found { found is not none }

  @map.add(name, span.start, span.end)
}

fn Track.move(edit self, name: Text, span: Span<P>) {
  claim if succeeds { @map.get(name) == span }

  @map.resize(name, span.start, span.end)
}

fn Track.forget(edit self, name: Text) {
  claim @map.get(name) is none

  _ = @map.remove(name)
}

fn Track.is_free(self, point: P) -> Bool {
  claim result == (@map.depth_at(point) == 0)

  @map.cluster_at(point) is none
}

fn Track.extent(self, name: Text) -> Span<P>? {
  claim if result is some(extent) and @map.get(name) is some(span) { extent.start <= span.start }

  (try @map.cluster_of(name)).extent
}

fn Track.pieces(self, name: Text) -> List<Cluster<P>> {
  claim every i in 1..result.size { result[i - 1].extent.end <= result[i].extent.start }

  if @extent(name) is none { @map.clusters() } else { @map.preview_removal(name) else [] }
}

fn Track.view(self, window: Span<P>) -> List<Cluster<P>> {
  claim every cluster in result { window.start < cluster.extent.end }

  @map.clusters_in(window)
}

fn Track.names(self, window: Span<P>) -> List<Text> {
  claim every name in result { @map.get(name) is not none }

  @map.keys_starting_in(window)
}

fn Track.visible(self, window: Span<P>) -> List<Text> {
  claim every name in result { @map.get(name) is some(span) and window.start < span.end }

  if window.start == window.end { @map.keys_at(window.start) } else { @map.keys_in(window) }
}

fn Track.busiest(self, window: Span<P>) -> P? {
  claim if result is some(point) { window.start <= point < window.end }

  (try @map.peak_in(window)).stretch.start
}

fn Track.boxes(self, window: Span<P>) -> List<Placement<Text, P>> {
  claim every each in result { @map.get(each.key) == each.span and each.column >= 0 }

  @map.layout(window)
}

fn Track.selected(self, window: Span<P>, name: Text) -> List<Placement<Text, P>> {
  claim every each in result { each.column >= 0 and (each.key != name or each.column == 0) }

  @map.layout_choosing(window, name)
}

fn exercise<P: Ordered + Copy + Owned>(start: P, end: P) {
  var track = Track<P> { map: SpanMap.new() }
  span = Span { start, end }
  track.add("atlas", span)
  track.move("atlas", span)
  _ = (track.is_free(start), track.pieces("atlas"), track.view(span), track.names(span))
  _ = (track.visible(span), track.busiest(span), track.boxes(span), track.selected(span, "atlas"))
  track.forget("atlas")
}

END
echo "fn main() { exercise<$1>($2, $3) }" >> src/main.stet

stet prove --thorough
