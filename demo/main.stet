// A day's calendar, which shows how its events clash and what canceling one would do. Times are
// minutes after midnight.
import clusters { Cluster, SpanMap }

fn at(hour: Int, minute: Int = 0) -> Int { hour * 60 + minute }

fn clock(time: Int) -> Text { "{(time / 60).zero_pad(2)}:{(time % 60).zero_pad(2)}" }

// A calendar draws a cluster's events side by side, and its depth is the columns that takes.
fn describe(cluster: Cluster<Int>) -> Text {
  events = cluster.size.with_noun("event", "events")
  columns = cluster.depth.with_noun("column", "columns")
  "{clock(cluster.extent.start)}-{clock(cluster.extent.end)}, {events} in {columns}"
}

fn print_day(title: Str, day: SpanMap<Text, Int>) {
  Console.print(title)
  for cluster in day.clusters() {
    Console.print("  {describe(cluster)}: {day.keys_starting_in(cluster.extent).join(", ")}")
  }
}

fn main() {
  var day = SpanMap<Text, Int>.new()
  day.add("standup", at(9), at(9, 30))
  day.add("workshop", at(9, 15), at(11, 30))
  day.add("interview", at(10, 30), at(11, 15))
  day.add("review", at(11), at(12))
  day.add("lunch", at(12), at(13))  // This only touches the review, so it stays apart.
  print_day("The day:", day)

  if day.preview_removal("workshop") is some(pieces) {
    Console.print("Canceling the workshop would leave of its cluster:")
    for piece in pieces { Console.print("  {describe(piece)}") }
  }

  _ = day.remove("workshop")
  day.resize("review", at(11), at(12, 15))
  print_day("With it canceled, and the review running late:", day)
}
