// Runs large sequences of several shapes. If any took quadratic time, it would run for many
// minutes.
import blanks { Blank, Item, Limits, Part, Position, Sequence }
import random
import ./harness { check, count, timed }

// Each shape ends up as the numbers from 0, in order.
fn check_finished(edit sequence: Sequence<Int>, size: Size) {
  check(sequence.blocker() is none, "the blocker")
  check(sequence.release() == List.filled_by(size, n => Int(n)), "the final order")
}

fn side_by_side() {
  var sequence = Sequence<Int>.new(), jobs = List<(Int, Blank, Item)>(), rng = random.new(1)
  for n in 0..2 * count by 2 {
    blank = sequence.append_blank(Limits { max: 3 })
    jobs.push((n, blank, sequence.append(n + 1)))
  }

  rng.shuffle(edit jobs)
  for (n, blank, item) in jobs {
    sequence.fill(blank, [:item(n)])
    position = sequence.position(item)
    check(position.latest is some(latest) and position.earliest <= n + 1 <= latest, "a range")
  }

  check_finished(edit sequence, 2 * count)
}

// One Map holds the blanks of many sequences that were built alike. Each is first tried in another.
fn many_alike() {
  var sequences = List<Sequence<Int>>(), jobs = Map<Blank, Size>()
  for id in 0..count {
    var sequence = Sequence<Int>.new(id)
    jobs[sequence.append_blank()] = id
    sequences.push(sequence)
  }

  check(jobs.size == count, "the Map's size")
  for blank, id in jobs {
    _ = sequences[(id + 1) % count].fill(blank, [:item(1)]) catch :other_sequence {
      sequences[id].fill(blank, [:item(0)])
    }

    check_finished(edit sequences[id], 1)
  }
}

// `limits` gives those of the blank for the rest, from the number of items that are still to come.
fn in_installments(limits: fn(Size) -> Limits) {
  var sequence = Sequence<Int>.new()
  var rest = sequence.append_blank(Limits.exactly(count))
  for n in 0..count {
    added = sequence.fill(rest, [:item(n), :blank(limits(count - 1 - n))])
    check(sequence.position(added.items[0]) == Position { earliest: n, latest: n }, "a position")
    rest = added.blanks[0]
  }

  sequence.fill(rest, [])
  check_finished(edit sequence, count)
}

fn nested(depth: Size) {
  var sequence = Sequence<Int>.new()
  var middle = sequence.append_blank(Limits.exactly(2 * depth))
  for n in 0..depth {
    last = 2 * depth - 1 - n
    added = sequence.fill(middle, [:item(n), :blank(Limits {}), :item(last)])
    check(
      sequence.position(added.items[1]) == Position { earliest: last, latest: last },
      "a position",
    )
    middle = added.blanks[0]
  }

  sequence.fill(middle, [])
  check_finished(edit sequence, 2 * depth)
}

fn main() {
  timed("{count} blanks side by side", side_by_side)
  timed("{count} sequences with their own ids", many_alike)
  timed("{count} installments", () => in_installments(_ => Limits {}))
  timed("the same, with minimums", () => in_installments(left => Limits { min: min(left, 1) }))
  timed("the same, with maximums", () => in_installments(left => Limits { max: left }))
  timed("the same, with both", () => in_installments(left => Limits.exactly(left)))
  timed("{count} nested blanks", () => nested(count))
}
