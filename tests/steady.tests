// While only a few blanks are open, no call costs much more in a late round than in an early one.
// This draws a routine, repeats it, and counts each call's steps.
import blanks { Added, Blank, Handle, Limits, Part, Sequence }
import random
import runtime

// How much a blank's limits give away about the length that's planned for it.
type Hint = nothing | least | most | both | exact

fn Hint.limits(self, length: Int) -> Limits {
  match self {
    :nothing => Limits {}
    :least => Limits { min: length / 2 }
    :most => Limits { max: 2 * length }
    :both => Limits { min: length / 2, max: 2 * length }
    :exact => Limits.exactly(length)
  }
}

fn draw_hint(edit rng: random.Rng) -> Hint { Hint.all[rng.below(Hint.all.size)] }

// In each round, a worker writes an item and hands out a chapter, which is finished `lag` rounds
// later.
data Routine {
  // It appends, and doesn't fill its blank for the rest.
  appends: Bool,
  chapter: Hint,
  lag: Int,
}

fn draw_routine(edit rng: random.Rng) -> Routine {
  Routine { appends: rng.below(3) == 0, chapter: draw_hint(edit rng), lag: rng.below(3) }
}

const chapter_length = 2

const round_count = 1000

data Worker { routine: Routine, rest: Blank, chapters: Deque<Blank> = Deque() }

type Call = extend | fill | room | position | waiting_on | watch | collect | release

type Job {
  sequence: Sequence<Int> = Sequence.new(),
  handles: List<Handle> = [],
  steps: Map<Call, Int> = Map(),
}

fn steps_so_far() -> Int {
  runtime.read(:test_steps) else panic("a test counts its steps")
}

fn Job.counting<R: Owned, E>(
  edit self,
  call: Call,
  run: fn(edit Sequence<Int>) -> R fails E,
) -> ignorable R fails E {
  start = steps_so_far()
  outcome = run(edit @sequence)
  @steps.get_or_insert(call, 0) += steps_so_far() - start
  outcome
}

// Fills the target, or appends if there's none, and watches all that's new.
fn Job.add(edit self, target: Blank?, parts: List<Part<Int>>) -> ignorable List<Blank> {
  added: Added = if target is some(blank) {
    @counting(:fill, (edit sequence) => sequence.fill(blank, parts))
  } else {
    @counting(:extend, (edit sequence) => sequence.extend(parts))
  }

  for handle in added.items.map(item => Handle.item(item))
      + added.blanks.map(blank => Handle.blank(blank)) {
    @counting(:watch, (edit sequence) => sequence.watch(handle))
    @handles.push(handle)
  }

  added.blanks
}

fn Job.work(edit self, edit worker: Worker) {
  routine = worker.routine
  var parts: List<Part<Int>> = [:item(0), :blank(routine.chapter.limits(chapter_length))]
  if routine.appends {
    worker.chapters.push_back(@add(none, parts)[0])
  } else {
    parts.push(:blank(Limits {}))
    added = @add(worker.rest, parts)
    worker.chapters.push_back(added[0])
    worker.rest = added[1]
  }

  if worker.chapters.size > routine.lag and worker.chapters.pop_front() is some(chapter) {
    @add(chapter, List.filled(chapter_length, Part<Int>.item(0)))
  }

  @counting(:room, (edit sequence) => sequence.room(worker.rest))
}

// Asks about the first handles, the last, and some between.
fn Job.ask(edit self) {
  count = @handles.size
  for at in [0, 1, 2, count / 3, count / 2, count - 3, count - 2, count - 1] {
    handle = @handles[at]
    @counting(:waiting_on, (edit sequence) => sequence.waiting_on(handle))
    @counting(:position, (edit sequence) => match handle {
      :item(item) => sequence.position(item)
      :blank(blank) => sequence.blank_position(blank)
    })
  }

  @counting(:collect, (edit sequence) => sequence.collect())
  @counting(:release, (edit sequence) => sequence.release())
}

// Returns the steps that each call took in all.
fn Job.run(edit self, edit workers: List<Worker>, rounds: Int) -> ignorable Map<Call, Int> {
  @steps = Map()
  for _ in 0..rounds {
    for edit worker in workers { @work(edit worker) }
    @ask()
  }

  @steps
}

test "no call slows down with the rounds that are finished" {
  var rng = random.new(u64(each(0..40))), job = Job {}, workers = List<Worker>()

  // A blank at the front may stay open throughout.
  if rng.below(3) == 0 { job.add(none, [:blank(draw_hint(edit rng).limits(3))]) }
  for _ in 0..=rng.below(2) {
    rest = job.add(none, [:blank(Limits {}), :item(0)])[0]
    workers.push(Worker { routine: draw_routine(edit rng), rest })
  }

  job.run(edit workers, 20)
  early = job.run(edit workers, 20)
  job.run(edit workers, round_count - 60)
  late = job.run(edit workers, 20)

  // A cost that's logarithmic about doubles, where one that's linear grows 30 times.
  expect late.keys().filter(call => late[call] > 3 * early[call]) == []
}
