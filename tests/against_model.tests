import blanks { Added, Blank, Collected, Handle, Limits, Part, Position, Refusal, Sequence }
import random
import sim
import tasks
import ./helpers { refusal_of, watch_in }
import ./model { Model }

// A sequence and its model. Each item's value is its number in the model.
type Pair {
  sequence: Sequence<Int> = Sequence.new(),
  model: Model = Model.new(),
  handles: List<Handle> = [],
  released: List<Int> = [],
}

type Small = Int where 0 <= it <= 12

// A blank has a minimum, and perhaps a maximum that's this much more.
type Sketch = item | blank(Small, Small?)

fn limits_of(least: Small, spread: Small?) -> Limits {
  Limits { min: least, max: spread.map(n => least + n) }
}

fn Pair.parts(self, sketches: [Sketch]) -> List<Part<Int>> {
  List.filled_by(sketches.size, at => match sketches[at] {
    :item => Part<Int>.item(@handles.size + at)
    :blank(least, spread) => Part<Int>.blank(limits_of(least, spread))
  })
}

fn Pair.remember(edit self, sketches: [Sketch], added: Added) {
  var items = Deque.of(added.items), new_blanks = Deque.of(added.blanks)
  for sketch in sketches {
    @handles.push(match sketch {
      :item => :item(items.pop_front() else panic("each item has a handle"))
      :blank(_, _) => :blank(new_blanks.pop_front() else panic("each blank has a handle"))
    })
  }

  expect items.is_empty() and new_blanks.is_empty()
}

fn Pair.extend(edit self, sketches: [Sketch]) {
  parts = @parts(sketches)
  @model.extend(parts)
  added = @sequence.extend(parts)
  @remember(sketches, added)
}

fn Pair.append(edit self, sketch: Sketch) {
  parts = @parts([sketch])
  @model.extend(parts)
  handle: Handle = match parts[0] {
    :item(value) => :item(@sequence.append(value))
    :blank(Limits { min: 0, max: none }) => :blank(@sequence.append_blank())
    :blank(limits) => :blank(@sequence.append_blank(limits))
  }

  @handles.push(handle)
}

fn Pair.open_blanks(self) -> List<Size> {
  @model.order.filter(part => @model.part(part) is :blank(_))
}

// Tries to fill one of the open blanks, and returns whether it did.
fn Pair.fill(edit self, pick: Int, sketches: [Sketch]) -> ignorable Bool {
  open = @open_blanks()
  if open.is_empty() { return false }
  number = open[pick % open.size]
  :blank(blank) = @handles[number] else panic("a blank has a blank's handle")
  parts = @parts(sketches)
  next = @model.filled(number, parts)
  if not next.is_possible() {
    outcome = refusal_of(() => { _ = @sequence.fill(blank, parts) })
    check_misfit(outcome, "a fill of", @model, number, parts)
    return false
  }

  @model = next
  added = @sequence.fill(blank, parts)
  @remember(sketches, added)
  true
}

// Tries to revise one of the open blanks, and returns whether it did.
fn Pair.revise(edit self, pick: Int, limits: Limits) -> ignorable Bool {
  open = @open_blanks()
  if open.is_empty() { return false }
  number = open[pick % open.size]
  :blank(blank) = @handles[number] else panic("a blank has a blank's handle")
  next = @model.revised(number, limits)
  if not next.is_possible() {
    outcome = refusal_of(() => @sequence.revise(blank, limits))
    check_misfit(outcome, "a revision to", @model, number, [:blank(limits)])
    return false
  }

  @model = next
  @sequence.revise(blank, limits)
  true
}

// Tries to fill and revise a blank that has been filled already, if there is one.
fn Pair.fill_again(edit self, pick: Int, sketches: [Sketch]) {
  var filled = List<Blank>()
  for number, handle in @handles {
    if handle is :blank(blank) and not @model.order.has(number) { filled.push(blank) }
  }

  if filled.is_empty() { return }
  blank = filled[pick % filled.size]
  expect @sequence.fill(blank, @parts(sketches)) fails :not_open
  expect @sequence.revise(blank, Limits.exactly(sketches.size)) fails :not_open
}

// Checks what a program and a reader get from a refusal, for parts that the model has found not to
// fit. `call` is how the message begins.
fn check_misfit(outcome: Refusal?, call: Str, model: Model, blank: Size, parts: [Part<Int>]) {
  var alone = Model.new()
  alone.extend(parts)
  (length, room) = (alone.length(), model.room(blank))
  is_short = length.min < room.min
  refusal = outcome else panic("what doesn't fit is refused")
  :too_short(misfit) | :too_long(misfit) = refusal else panic("it's refused for its length")
  expect (refusal is :too_short(_)) == is_short and misfit.length == length and misfit.room == room

  fault = if is_short { "short" } else { "long" }
  expect "{refusal}" == "{call} {length} is too {fault} for a blank that takes {room}"
}

fn Pair.release(edit self) {
  @released.append(@sequence.release())
  order = @model.order
  finished = order.find_where(part => @model.part(part) is :blank(_)) else order.size
  expect @released == order[..finished].map(part => Int(part))
}

// Watches one of the items and blanks that there have been, if there is one.
fn Pair.watch(edit self, pick: Int) {
  if @handles.is_empty() { return }
  number = Size(pick % @handles.size)
  @model.watch(number)
  @sequence.watch(@handles[number])
}

fn Pair.collect(edit self) {
  expected = @model.collect()
  expect @sequence.collect()
    == expected.map(((number, position)) => Collected { handle: @handles[number], position })
}

fn Pair.compare(self) {
  expect @sequence.length() == @model.length()
  first_open = @model.order.map(part => @handles[part]).first_where(handle => handle is :blank(_))
  expect @sequence.blocker().map(blank => Handle.blank(blank)) == first_open
  waits = @model.waits()
  for number, handle in @handles {
    offset = @model.offset(number)
    position = Position { earliest: offset.min, latest: offset.max }
    awaited = @sequence.waiting_on(handle)
    expect awaited.map(blank => Handle.blank(blank)) == waits[number].map(blank => @handles[blank])
    expect position.is_certain()
      or (awaited is some(blank) and @sequence.room(blank) is some(room) and room.max != room.min)
    match handle {
      :item(item) => expect @sequence.position(item) == position
      :blank(blank) => {
        expect @sequence.blank_position(blank) == position
        expect @sequence.room(blank)
          == if @model.order.has(number) { some(@model.room(number)) } else { none }
      }
    }
  }
}

type Sketches = List<Sketch> where it.size <= 4

type Step =
  | append(Sketch)
  | extend(Sketches)
  | fill(u8, Sketches)
  | fill_again(u8, Sketches)
  | revise(u8, Small, Small?)
  | release
  | watch(u8)
  | collect

type Steps = List<Step> where it.size <= 14

fn Pair.apply(edit self, step: Step) {
  match step {
    :append(sketch) => @append(sketch)
    :extend(sketches) => @extend(sketches)
    :fill(pick, sketches) => @fill(pick, sketches)
    :fill_again(pick, sketches) => @fill_again(pick, sketches)
    :revise(pick, least, spread) => @revise(pick, limits_of(least, spread))
    :release => @release()
    :watch(pick) => @watch(pick)
    :collect => @collect()
  }
}

test "every answer agrees with the model, after any steps" (steps: Steps) {
  var pair = Pair {}
  for step in steps {
    pair.apply(step)
    pair.compare()
  }

  pair.collect()
}

// Tries each handle that a sequence has given out. Where the ids are the same, it only asks whether
// the handle belongs, since nothing more is promised of a sequence that has gone its own way.
fn Pair.try_handles_of(edit self, giver: Pair, sketches: [Sketch]) {
  belongs = @model.owns_handles_of(giver.model)
  for handle in giver.handles {
    expect belongs == match handle {
      :item(item) => @sequence.owns_item(item)
      :blank(blank) => @sequence.owns_blank(blank)
    }

    if belongs { continue }
    expect not @handles.has(handle)
    sequence = @sequence
    expect tasks.isolated(() => sequence.waiting_on(handle)) fails tasks.StopReport { .. }
    expect tasks.isolated(() => watch_in(sequence, handle)) fails tasks.StopReport { .. }
    match handle {
      :item(item) => expect tasks.isolated(() => sequence.position(item)) fails tasks.StopReport {
        ..,
      }
      :blank(blank) => {
        expect tasks.isolated(() => sequence.blank_position(blank)) fails tasks.StopReport { .. }
        expect @sequence.room(blank) is none
        expect @sequence.fill(blank, @parts(sketches)) fails :other_sequence
        expect @sequence.revise(blank, Limits.exactly(sketches.size)) fails :other_sequence
      }
    }
  }
}

// There are few, so that two are often the same.
type Id = Int where -1 <= it <= 1

test "two sequences that start alike agree with their models, whatever handles are mixed up" (
  ids: [Id?; 2],
  outline: Sketches,
  steps: Steps,
  is_first: [Bool; 14],
  sketches: Sketches,
) {
  sim.allow_panics(1000)
  var pairs = ids.map(id => Pair { sequence: Sequence.new(id), model: Model.new(id) })
  for edit pair in pairs { pair.extend(outline) }
  for at, step in steps {
    (giver, other) = if is_first[at] { (0, 1) } else { (1, 0) }
    pairs[giver].apply(step)
    pairs[other].try_handles_of(pairs[giver], sketches)
    for pair in pairs { pair.compare() }
  }
}

fn random_sketch(edit rng: random.Rng) -> Sketch {
  match rng.below(6) {
    0 | 1 => :item
    2 => :blank(0, none)
    3 => :blank(Small(rng.below(4)), none)
    else => :blank(Small(rng.below(4)), Small(rng.below(8)))
  }
}

// Generated steps seldom nest deeply, so this keeps subdividing a single blank.
test "every answer agrees with the model, where nested limits bind each other" {
  var accepted = 0, refused = 0
  for seed in 0..60 {
    var rng = random.new(u64(seed)), pair = Pair {}
    pair.extend([:blank(Small(6 + rng.below(7)), Small(rng.below(6))), :item])
    for _ in 0..20 {
      sketches = List.filled_by(rng.below(4), _ => random_sketch(edit rng))
      if pair.sequence.blocker() is none { break }
      if pair.fill(rng.below(100), sketches) { accepted += 1 } else { refused += 1 }
      pair.fill_again(seed + accepted + refused, sketches)
      pair.compare()
      pair.release()
    }
  }

  expect accepted > 300 and refused > 300
}

// An installment's last blank takes over the gap of the blank that it fills, and may get its link.
test "a blank that was filled by an installment can't be filled again" {
  installment: List<Sketch> =
    each([:blank(0, none)], [:item, :blank(0, none)], [:blank(1, 2)], [:item, :blank(1, 4)])
  var pair = Pair {}
  pair.extend([:blank(2, 4), :item])
  for filled in 1..=4 {
    expect pair.fill(0, installment)
    for pick in 0..filled {
      pair.fill_again(pick, [])
      pair.fill_again(pick, [:item, :item])
      pair.fill_again(pick, installment)
      pair.compare()
    }

    pair.release()
  }

  expect pair.fill(0, [:item, :item])
  pair.compare()
  pair.release()
}

// An installment's limits are merged with those of the blank that it fills, unless that has had
// other blanks.
test "every answer agrees with the model, through a run of installments" (seed: u64) {
  var rng = random.new(seed), pair = Pair {}
  pair.extend([:blank(Small(rng.below(13)), Small(rng.below(13))), :item])
  for _ in 0..8 {
    var sketches = List.filled(rng.below(3), Sketch.item)
    if rng.below(6) == 0 { sketches.push(random_sketch(edit rng)) }
    sketches.push(random_sketch(edit rng))
    pair.fill(pair.open_blanks().size - 1, sketches)
    pair.compare()
  }
}

// Generated steps seldom watch much, or go on until the blanks are filled.
test "every collection agrees with the model, whenever watching and collecting begin" (seed: u64) {
  var rng = random.new(seed), pair = Pair {}
  pair.extend([
    random_sketch(edit rng),
    :blank(Small(4 + rng.below(5)), Small(rng.below(2))),
    :item,
  ])
  first_round = rng.below(6)
  for round in 0..24 {
    most = if round < 10 { 3 } else { 1 }
    sketches = List.filled_by(rng.below(most + 1), _ => random_sketch(edit rng))
    if rng.below(8) == 0 { pair.extend(sketches) } else { pair.fill(rng.below(100), sketches) }
    if round < first_round { continue }
    for _ in 0..rng.below(6) { pair.watch(rng.below(1000)) }
    if rng.below(4) == 0 { pair.release() }
    if rng.below(4) > 0 { pair.collect() }
  }

  pair.compare()
}

// Most fills here end in a blank with no limits, so that it often has other blanks before it in its
// section when it's revised.
test "every answer and collection agrees with the model, as blanks are revised and filled" {
  var accepted = 0, refused = 0
  for seed in 0..60 {
    var rng = random.new(u64(seed)), pair = Pair {}
    pair.extend([
      random_sketch(edit rng),
      :blank(Small(rng.below(13)), Small(rng.below(13))),
      :item,
    ])
    for round in 0..20 {
      if pair.sequence.blocker() is none { break }
      pick = if rng.below(2) == 0 { pair.open_blanks().size - 1 } else { rng.below(100) }
      if rng.below(5) < 2 {
        var sketches = List.filled_by(rng.below(3), _ => random_sketch(edit rng))
        if round < 12 and rng.below(4) > 0 { sketches.push(:blank(0, none)) }
        pair.fill(pick, sketches)
        pair.fill_again(rng.below(100), sketches)
      } else {
        spread = if rng.below(4) == 0 { none } else { some(Small(rng.below(5))) }
        limits = limits_of(Small(rng.below(5)), spread)
        if pair.revise(pick, limits) { accepted += 1 } else { refused += 1 }
      }

      for _ in 0..rng.below(4) { pair.watch(rng.below(1000)) }
      if rng.below(4) > 0 { pair.collect() }
      pair.compare()
      pair.release()
    }
  }

  expect accepted > 300 and refused > 100
}

// Here a worker keeps splitting its blank for the rest, and the blanks beside that are finished in
// any order, so that runs of wrappers grow, join and are squeezed by their limits.
test "every answer and collection agrees with the model, as deep nesting is finished" {
  var rng = random.new(u64(each(0..150))), pair = Pair {}
  pair.extend([random_sketch(edit rng), :blank(Small(rng.below(13)), Small(rng.below(13))), :item])
  var rest = Size(1)
  for round in 0..26 {
    open = pair.open_blanks()
    if open.is_empty() { break }
    if round < 16 and rng.below(2) == 0 and open.find(rest) is some(pick) {
      var sketches = List.filled_by(rng.below(3), _ => small_sketch(edit rng))
      at = rng.below(sketches.size + 1)
      sketches.insert(at, :blank(Small(rng.below(7)), Small(rng.below(13))))
      next = Size(pair.handles.size + at)
      if pair.fill(pick, sketches) { rest = next }
    } else {
      pick = rng.below(open.size)
      length = Small(min(pair.model.room(open[pick]).min + rng.below(2), 12))
      if round < 16 and open[pick] == rest {
        pair.revise(pick, limits_of(length, Small(rng.below(13))))
      } else if rng.below(4) == 0 {
        pair.revise(pick, limits_of(length, 0))
      } else {
        pair.fill(pick, List.filled(length, Sketch.item))
      }
    }

    for _ in 0..rng.below(4) { pair.watch(rng.below(1000)) }
    if rng.below(4) > 0 { pair.collect() }
    if round % 2 == 1 { pair.compare() }
  }
}

fn small_sketch(edit rng: random.Rng) -> Sketch {
  if rng.below(3) == 0 { :item } else { :blank(Small(rng.below(2)), Small(rng.below(3))) }
}
