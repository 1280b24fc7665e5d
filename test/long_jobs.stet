// Runs jobs of many rounds, each of which should take about a second. If a round went back over the
// finished ones, it would take minutes.
import blanks { Blank, Collected, Limits, Part, Position, Sequence, Span }
import ./harness { check, count, in_rounds }

fn at(position: Int) -> Position { Position { earliest: position, latest: position } }

const one_to_three = Limits { min: 1, max: 3 }

fn items(size: Size) -> List<Part<Int>> { List.filled(size, Part<Int>.item(0)) }

// A worker hands out chapters, and revises the rest in every `period`th round. A blank for the
// contents may hold back everything.
fn revising_the_rest(period: Int, has_contents: Bool) {
  var sequence = Sequence<Int>.new(), chapters = List<Blank>(), released = 0
  contents = if has_contents { some(sequence.append_blank(Limits.exactly(3))) } else { none }
  var rest = sequence.append_blank()
  end = sequence.append(0)
  sequence.watch(:item(end))
  in_rounds("{count} rounds, revising every {period}, contents {has_contents}", count, round => {
    added = sequence.fill(rest, [:blank(one_to_three), :blank(Limits {})]).blanks
    if chapters.last() is some(previous) { sequence.fill(previous, items(1)) }
    chapters.push(added[0])
    rest = added[1]
    left = count - round
    if round % period == 0 { sequence.revise(rest, Limits { min: left, max: 3 * left }) }
    check(sequence.collect() == [], "a collection")
    released += sequence.release().size
  })

  start = if has_contents { 3 } else { 0 }
  last = chapters[count - 1]
  check(released == if has_contents { 0 } else { count - 1 }, "what was released")
  check(
    sequence.position(end) == Position { earliest: start + count, latest: start + count + 2 },
    "the end",
  )
  check(sequence.waiting_on(:item(end)) == last, "whom to chase")
  check(sequence.room(rest) == Span { min: 0, max: 0 }, "the room")
  for n, chapter in chapters {
    check(sequence.blank_position(chapter) == at(start + n), "a start")
  }

  sequence.fill(last, items(1))
  check(
    sequence.collect() == [Collected { handle: :item(end), position: start + count }],
    "the end",
  )
  if contents is some(blank) {
    sequence.fill(blank, items(3))
    sequence.fill(rest, [])
    check(sequence.release().size == count + 4, "the last release")
  }
}

// Each chapter has these limits, and the rest has what they come to for the chapters that are left.
fn dividing_up(least: Int, most: Int) {
  var sequence = Sequence<Int>.new(), chapters = List<Blank>()
  var rest = sequence.append_blank(Limits { min: least * count, max: most * count })
  end = sequence.append(0)
  in_rounds("{count} rounds, dividing up {least} to {most} for each", count, round => {
    left = count - round
    added = sequence.fill(rest, [
      :blank(Limits { min: least, max: most }),
      :blank(Limits { min: least * left, max: most * left }),
    ]).blanks
    chapters.push(added[0])
    rest = added[1]
    sequence.fill(added[0], items(2))
    check(sequence.release().size == 2, "a release")
    check(sequence.blank_position(rest) == at(2 * round), "the rest")
    check(
      sequence.position(end)
        == Position { earliest: 2 * round + least * left, latest: 2 * round + most * left },
      "the end",
    )
  })

  for n, chapter in chapters {
    check(sequence.blank_position(chapter) == at(2 * n), "a start")
  }
}

// Any number of chapters can be left open, if their lengths are exact.
fn handing_out_exact_lengths() {
  var sequence = Sequence<Int>.new(), chapters = List<Blank>()
  var rest = sequence.append_blank()
  in_rounds("{count} exact chapters handed out", count, round => {
    parts: List<Part<Int>> = [
      :blank(Limits.exactly(2)),
      :blank(Limits { max: 2 * (count - round) }),
    ]
    added = sequence.fill(rest, parts).blanks
    chapters.push(added[0])
    rest = added[1]
    check(sequence.blank_position(rest) == at(2 * round), "the rest")
  })

  in_rounds("and then filled from the last", count, round => {
    sequence.fill(chapters[count - round], items(2))
  })

  check(sequence.release().size == 2 * count, "the release")
}

fn chasing_in_a_stream() {
  var sequence = Sequence<Int>.new(), open = Deque<Blank>()
  in_rounds("500000 rounds with nine blanks open", 500_000, round => {
    open.push_back(sequence.append_blank(one_to_three))
    item = sequence.append(0)
    if round > 8 and open.pop_front() is some(oldest) { sequence.fill(oldest, [:item(0)]) }
    _ = sequence.release()
    check(sequence.waiting_on(:item(item)) == open[0], "whom to chase")
  })

  // Blanks are numbered from 0, so this is the one from round 499,993.
  check("{open[0]}" == "blank 499992", "the last to be chased")
}

fn chasing_one_after_another() {
  var sequence = Sequence<Int>.new()
  chapters = List.filled_by(count, _ => sequence.append_blank(one_to_three))
  end = sequence.append(0)
  in_rounds("{count} blanks chased in turn", count, round => {
    check(sequence.waiting_on(:item(end)) == chapters[round - 1], "whom to chase")
    sequence.fill(chapters[round - 1], [:item(0)])
  })

  check(sequence.waiting_on(:item(end)) is none and sequence.position(end) == at(count), "the end")
}

fn main() {
  revising_the_rest(1, false)
  revising_the_rest(100, false)
  revising_the_rest(1, true)
  revising_the_rest(100, true)
  dividing_up(2, 2)
  dividing_up(1, 3)
  handing_out_exact_lengths()
  chasing_in_a_stream()
  chasing_one_after_another()
}
