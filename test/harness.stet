// What the scripts in this folder share. Each fails if an answer is wrong, or a job is too slow.

pub const count = 200_000

// No job should take more than a few seconds, and one that's quadratic takes minutes or hours. This
// leaves room for a slow or busy machine.
const time_limit = 30s

pub data WrongAnswer { about: Text }

pub data TooSlow { job: Text }

pub fn check(is_right: Bool, about: Str) fails WrongAnswer {
  if not is_right { fail WrongAnswer { about } }
}

// Runs a job's rounds from 1 to `last`, and prints how long they took. It gives up after the first
// round that ends too late.
pub fn in_rounds<E>(job: Str, last: Int, run: fn(Int) fails E) fails E | TooSlow {
  start = Clock.monotonic()
  for round in 1..=last {
    run(round)
    if Clock.monotonic() - start > time_limit { fail TooSlow { job } }
  }

  Console.print("{job}: {Clock.monotonic() - start}")
}

// The same, for a job that's all one round.
pub fn timed<E>(job: Str, run: fn() fails E) fails E | TooSlow { in_rounds(job, 1, _ => run()) }
