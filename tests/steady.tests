// The finished rounds of a long job still bind what's to come, but don't slow it down. To see that,
// this draws a routine, repeats it with only a few blanks open, and counts each call's steps.
import blanks { Added, Blank, Handle, Limits, Part, Sequence }
import random
import runtime
import ./helpers { lines, positions, rooms }

// How much a blank's limits give away about the length that's planned for it.
type Hint = nothing | least | most | both | exact

fn Hint.limits(self, length: Int) -> Limits {
  match self {
    :nothing => Limits {}
    :least => Limits { min: length / 2 }
    :most => Limits { max: 2 * length }
    :both => Limits { min: length / 2, max: 2 * length }
    :exact => Limits.exactly(length)
  }
}

fn draw_hint(edit rng: random.Rng) -> Hint { Hint.all[rng.below(Hint.all.size)] }

// In each round, a worker writes an item and hands out a chapter, which is finished `lag` rounds
// later. Each of those may go before its blank for the rest, or after it.
data Routine {
  // It appends, and doesn't fill its blank for the rest.
  appends: Bool,
  is_item_last: Bool,
  is_chapter_last: Bool,
  lag: Int,
  // The limits that each blank is given, and those that it's revised to.
  chapter: Hint,
  revised_chapter: Hint,
  rest: Hint,
  revised_rest: Hint,
}

fn draw_routine(edit rng: random.Rng) -> Routine {
  Routine {
    appends: rng.below(6) == 0,
    is_item_last: rng.below(3) == 0,
    is_chapter_last: rng.below(3) == 0,
    lag: rng.below(3),
    chapter: draw_hint(edit rng),
    revised_chapter: draw_hint(edit rng),
    rest: draw_hint(edit rng),
    revised_rest: draw_hint(edit rng),
  }
}

const chapter_length = 2

const round_count = 1000

// What's planned for each worker, who never quite gets to the end of it.
const share = 4 * round_count

data Worker { routine: Routine, rest: Blank, left: Int = share, chapters: Deque<Blank> = Deque() }

type Call = extend | fill | revise | room | position | waiting_on | watch | collect | release

type Job {
  sequence: Sequence<Int> = Sequence.new(),
  handles: List<Handle> = [],
  steps: Map<Call, Int> = Map(),
}

fn steps_so_far() -> Int {
  runtime.read(:test_steps) else panic("a test counts its steps")
}

fn Job.counting<R: Owned, E>(
  edit self,
  call: Call,
  run: fn(edit Sequence<Int>) -> R fails E,
) -> ignorable R fails E {
  start = steps_so_far()
  outcome = run(edit @sequence)
  @steps.get_or_insert(call, 0) += steps_so_far() - start
  outcome
}

// Fills the target, or appends if there's none, and watches all that's new.
fn Job.add(edit self, target: Blank?, parts: List<Part<Int>>) -> ignorable List<Blank> {
  added: Added = if target is some(blank) {
    @counting(:fill, (edit sequence) => sequence.fill(blank, parts))
  } else {
    @counting(:extend, (edit sequence) => sequence.extend(parts))
  }

  for handle in added.items.map(item => Handle.item(item))
      + added.blanks.map(blank => Handle.blank(blank)) {
    @counting(:watch, (edit sequence) => sequence.watch(handle))
    @handles.push(handle)
  }

  added.blanks
}

fn Job.hand_out(edit self, edit worker: Worker) {
  routine = worker.routine
  chapter = Part<Int>.blank(routine.chapter.limits(chapter_length))
  if routine.appends {
    worker.chapters.push_back(@add(none, [:item(0), chapter])[0])
    return
  }

  worker.left -= 1 + chapter_length
  chapter_at = if routine.is_chapter_last { 1 } else { 0 }
  var parts: List<Part<Int>> = [:blank(routine.rest.limits(worker.left))]
  parts.insert(chapter_at, chapter)
  parts.insert(if routine.is_item_last { 2 } else { 0 }, :item(0))
  added = @add(worker.rest, parts)
  worker.chapters.push_back(added[chapter_at])
  worker.rest = added[1 - chapter_at]
  @revise(worker.rest, routine.revised_rest.limits(worker.left))
}

fn Job.revise(edit self, blank: Blank, limits: Limits) {
  @counting(:revise, (edit sequence) => sequence.revise(blank, limits))
  @counting(:room, (edit sequence) => sequence.room(blank))
}

fn Job.finish(edit self, chapter: Blank, routine: Routine) {
  @revise(chapter, routine.revised_chapter.limits(chapter_length))
  @add(chapter, List.filled(chapter_length, Part<Int>.item(0)))
}

fn Job.work(edit self, edit worker: Worker) {
  @hand_out(edit worker)
  if worker.chapters.size > worker.routine.lag and worker.chapters.pop_front() is some(chapter) {
    @finish(chapter, worker.routine)
  }
}

// Asks about the first handles, the last, and some between.
fn Job.ask(edit self) {
  count = @handles.size
  for at in [0, 1, 2, count / 3, count / 2, count - 3, count - 2, count - 1] {
    handle = @handles[at]
    @counting(:waiting_on, (edit sequence) => sequence.waiting_on(handle))
    @counting(:position, (edit sequence) => match handle {
      :item(item) => sequence.position(item)
      :blank(blank) => sequence.blank_position(blank)
    })
  }

  @counting(:collect, (edit sequence) => sequence.collect())
  @counting(:release, (edit sequence) => sequence.release())
}

// Returns the steps that each call took in all.
fn Job.run(edit self, edit workers: List<Worker>, rounds: Int) -> ignorable Map<Call, Int> {
  @steps = Map()
  for _ in 0..rounds {
    for edit worker in workers { @work(edit worker) }
    @ask()
  }

  @steps
}

// One or two workers, who may be inside one blank. A blank before or after them may stay open.
fn Job.start(edit self, edit rng: random.Rng) -> List<Worker> {
  var lengths = List.filled(1 + rng.below(2), share)
  if rng.below(2) == 0 { lengths.insert(rng.below(lengths.size + 1), 3) }

  var whole: Blank? = none
  if rng.below(2) == 0 {
    whole = @add(none, [:blank(draw_hint(edit rng).limits(lengths.sum() + 1))])[0]
  }

  parts = lengths.map(length => Part<Int>.blank(draw_hint(edit rng).limits(length)))
  added = @add(whole, parts + [Part<Int>.item(0)])
  @add(none, [:item(0)])
  var workers = List<Worker>()
  for at, rest in added {
    if lengths[at] == share {
      workers.push(Worker { routine: draw_routine(edit rng), rest })
    }
  }

  workers
}

// A cost that's logarithmic about doubles in these tests, and one that's linear grows far more.
fn slowed(late: Map<Call, Int>, early: Map<Call, Int>) -> List<Call> {
  late.keys().filter(call => late[call] > 3 * early[call])
}

test "no call slows down with the rounds that are finished" {
  var rng = random.new(u64(each(0..100))), job = Job {}
  var workers = job.start(edit rng)
  job.run(edit workers, 20)
  early = job.run(edit workers, 20)
  job.run(edit workers, round_count - 60)
  expect slowed(job.run(edit workers, 20), early) == []
}

test "nor with nesting that was once deep and unfinished, in whatever order it was finished" {
  var rng = random.new(u64(each(0..60))), job = Job {}
  var workers = job.start(edit rng)
  job.run(edit workers, 20)
  early = job.run(edit workers, 20)
  for edit worker in workers {
    for _ in 0..200 { job.hand_out(edit worker) }
    var chapters = List<Blank>()
    while worker.chapters.pop_front() is some(chapter) { chapters.push(chapter) }
    match rng.below(3) {
      0 => chapters.reverse()
      1 => rng.shuffle(edit chapters)
      else => {}
    }

    for chapter in chapters { job.finish(chapter, worker.routine) }
  }

  // A question doesn't rely on a later fill to tidy up.
  _ = job.sequence.collect()
  job.steps = Map()
  for _ in 0..20 { job.ask() }
  expect slowed(job.steps, early) == []
  expect slowed(job.run(edit workers, 20), early) == []
}

test "the limits of finished rounds go on binding, and their blanks keep their positions" {
  var sequence = Sequence<Text>.new()
  whole = sequence.append_blank(Limits { max: 9 })
  end = sequence.append("End")
  chapter = Part<Text>.blank(Limits { min: 1, max: 3 })
  [a, r] = sequence.fill(whole, [chapter, :blank(Limits { min: 4, max: 7 })]).blanks else never
  [b, s] = sequence.fill(r, [chapter, :blank(Limits {})]).blanks else never
  sequence.fill(a, lines(3))
  sequence.fill(b, lines(2))
  expect sequence.release().size == 5
  expect rooms(sequence, [s]) == ["2 to 4"] and "{sequence.position(end)}" == "7 to 9"
  expect positions(sequence, [a, r, b, s]) == ["0", "3", "3", "5"]

  [c, t] = sequence.fill(s, [chapter, :blank(Limits { max: 9 })]).blanks else never
  sequence.fill(c, lines(1))
  expect rooms(sequence, [t]) == ["1 to 3"]
  expect sequence.fill(t, []) fails :too_short(_)
  expect sequence.fill(t, lines(4)) fails :too_long(_)
  sequence.fill(t, lines(3))
  expect "{sequence.position(end)}" == "9"
}
