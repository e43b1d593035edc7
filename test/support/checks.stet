// How the scripts in test/ check an answer, and time a call.

pub fn check(is_true: Bool, what: Str) {
  if not is_true { panic("wrong answer: {what}") }
}

// In each round, calls `work` with each number below `calls`. Returns the time of the fastest
// round, since a busy machine only ever adds time, and prints what one call took in it.
pub fn timed<E>(
  what: Str,
  calls: Size,
  work: fn(Int) fails E,
  rounds: Size = 1,
) -> ignorable Duration {
  require calls > 0, rounds > 0

  times = List.filled_by(rounds, _ => {
    start = Clock.monotonic()
    for n in 0..calls { work(n) }
    Clock.monotonic() - start
  })

  fastest = times.min() else panic("there was a round")
  Console.print("{what.pad_end(56)} {(F64(fastest.micros()) / F64(calls)).to_fixed(2)} us")
  fastest
}
