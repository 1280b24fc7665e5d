// Revises blanks very often. If revisions piled up, or a collection went back over them, each of
// these would run for many minutes.
import blanks { Blank, Collected, Item, Limits, Sequence }
import random
import ./harness { check, count, timed }

// The end is watched.
data Draft { sequence: Sequence<Int>, blank: Blank, end: Item }

// The blank may be the rest of one that has another blank in it, whose length isn't known.
fn new_draft(limits: Limits, follows_another: Bool) -> Draft {
  var sequence = Sequence<Int>.new()
  var blank = sequence.append_blank(limits)
  if follows_another {
    blank = sequence.fill(blank, [:blank(Limits {}), :blank(Limits {})]).blanks[1]
  }

  end = sequence.append(0)
  sequence.watch(:item(end))
  Draft { sequence, blank, end }
}

// Only the last collection gives anything.
fn Draft.collect(edit self, is_last: Bool) {
  last = Collected { handle: :item(@end), position: count }
  check(@sequence.collect() == if is_last { [last] } else { [] }, "a collection")
}

fn one_blank(follows_another: Bool) {
  var draft = new_draft(Limits { max: count }, follows_another)
  for least in 1..=count {
    draft.sequence.revise(draft.blank, Limits { min: least, max: count })
    draft.collect(least == count)
  }
}

// Each revision says that there's one more item to come, and then that item is written.
fn between_installments(follows_another: Bool) {
  var draft = new_draft(Limits { max: count }, follows_another)
  for n in 1..=count {
    draft.sequence.revise(draft.blank, Limits { min: 1 })
    draft.collect(n == count)
    draft.blank = draft.sequence.fill(draft.blank, [:item(n), :blank(Limits {})]).blanks[0]
  }
}

// A worker hands out blanks, and keeps saying what's already known of the rest.
fn nothing_new() {
  var draft = new_draft(Limits { max: count }, false)
  for n in 1..=count {
    added = draft.sequence.fill(draft.blank, [:blank(Limits { min: 1, max: 3 }), :blank(Limits {})])
    draft.blank = added.blanks[1]
    draft.sequence.revise(draft.blank, Limits { max: count - n })
    draft.collect(n == count)
  }
}

// A worker hands out blanks, and revises the rest once each one's length is known.
fn handing_out() {
  var draft = new_draft(Limits { max: count }, false)
  for n in 1..count {
    added = draft.sequence.fill(draft.blank, [:blank(Limits { max: 3 }), :blank(Limits {})])
    if n % 2 == 0 {
      draft.sequence.fill(added.blanks[0], [:item(n)])
    } else {
      draft.sequence.revise(added.blanks[0], Limits.exactly(1))
    }

    draft.blank = added.blanks[1]
    draft.sequence.revise(draft.blank, Limits { min: 1 })
    draft.collect(n == count - 1)
  }
}

// Every chapter's position is collected, though none is written.
fn side_by_side() {
  var sequence = Sequence<Int>.new(), rng = random.new(1), positions = List<i128>()
  var chapters = List.filled_by(count, _ => sequence.append_blank(Limits { min: 1 }))
  for chapter in chapters { sequence.watch(:blank(chapter)) }
  rng.shuffle(edit chapters)
  for chapter in chapters {
    sequence.revise(chapter, Limits.exactly(2))
    for found in sequence.collect() { positions.push(found.position) }
  }

  check(positions == List.filled_by(count, n => i128(2 * n)), "the positions")
}

fn main() {
  timed("{count} revisions of one blank", () => one_blank(false))
  timed("the same, after another blank", () => one_blank(true))
  timed("{count} installments, each revised", () => between_installments(false))
  timed("the same, after another blank", () => between_installments(true))
  timed("{count} revisions that say nothing new", nothing_new)
  timed("{count} blanks handed out, with a revision after each", handing_out)
  timed("{count} blanks side by side, each revised", side_by_side)
}
