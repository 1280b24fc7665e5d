// Runs jobs of many rounds, each of which should take about a second. If a round went back over the
// finished ones, it would take minutes.
import blanks { Blank, Limits, Position, Sequence }

const count = 200_000

data WrongAnswer { about: Text }

data TooSlow { rounds_done: Int }

fn check(is_right: Bool, about: Str) {
  if not is_right { fail WrongAnswer { about } }
}

// Runs the rounds from 1 to `last`. The time limit leaves room for a slow or busy machine.
fn in_rounds(name: Str, last: Int, run: fn(Int) fails WrongAnswer | blanks.Refusal) {
  start = Clock.monotonic()
  for round in 1..=last {
    run(round)
    if Clock.monotonic() - start > 30s { fail TooSlow { rounds_done: round } }
  }

  Console.print("{name}: {Clock.monotonic() - start}")
}

fn at(position: Int) -> Position { Position { earliest: position, latest: position } }

const one_to_three = Limits { min: 1, max: 3 }

fn chasing_in_a_stream() {
  var sequence = Sequence<Int>.new(), open = Deque<Blank>()
  in_rounds("500000 rounds with nine blanks open", 500_000, round => {
    open.push_back(sequence.append_blank(one_to_three))
    item = sequence.append(0)
    if round > 8 and open.pop_front() is some(oldest) { sequence.fill(oldest, [:item(0)]) }
    _ = sequence.release()
    check(sequence.waiting_on(:item(item)) == open[0], "whom to chase")
  })

  // Blanks are numbered from 0, so this is the one from round 499,993.
  check("{open[0]}" == "blank 499992", "the last to be chased")
}

fn chasing_one_after_another() {
  var sequence = Sequence<Int>.new()
  chapters = List.filled_by(count, _ => sequence.append_blank(one_to_three))
  end = sequence.append(0)
  in_rounds("{count} blanks chased in turn", count, round => {
    check(sequence.waiting_on(:item(end)) == chapters[round - 1], "whom to chase")
    sequence.fill(chapters[round - 1], [:item(0)])
  })

  check(sequence.waiting_on(:item(end)) is none and sequence.position(end) == at(count), "the end")
}

fn main() {
  chasing_in_a_stream()
  chasing_one_after_another()
}
