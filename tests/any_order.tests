// The proofs swap two fills. This plans a whole report, and then makes all its fills in many
// orders.
import blanks { Blank, Item, Limits, Part, Position, Sequence }
import random

// An item's value is the position that it should end up in.
type Planned = item(Int) | blank(Limits, List<Planned>)

type Planner { rng: random.Rng, item_count: Int = 0, keeps_limits: Bool = true }

fn Planner.plan(edit self, depth: Int) -> List<Planned> {
  decreases max(depth, 0)

  var plan = List<Planned>()
  for _ in 0..@rng.below(5) {
    if depth <= 0 or @rng.below(3) == 0 {
      plan.push(:item(@item_count))
      @item_count += 1
    } else {
      start = @item_count
      inside = @plan(depth - 1)
      plan.push(:blank(@limits_for(@item_count - start), inside))
    }
  }

  plan
}

// Now and then, the limits just miss the length.
fn Planner.limits_for(edit self, length: Int) -> Limits {
  least = max(length - @rng.below(3), 0)
  limits = match @rng.below(30) {
    0 => Limits { min: length + 1 }
    1 if length > 0 => Limits { max: length - 1 }
    2..=9 => Limits {}
    10..=14 => Limits { min: least }
    else => Limits { min: least, max: length + @rng.below(3) }
  }

  if not limits.min <= length <= (limits.max else length) { @keeps_limits = false }
  limits
}

data Job { blank: Blank, plan: List<Planned> }
data Promise { item: Item, value: Int, position: Position }

type Writer {
  sequence: Sequence<Int> = Sequence.new(),
  jobs: List<Job> = [],
  promises: List<Promise> = [],
  output: List<Int> = [],
}

// Fills the target with the top level of a plan, or appends that if there's no target.
fn Writer.write(edit self, target: Blank?, plan: [Planned]) {
  var parts = List<Part<Int>>(), values = List<Int>(), insides = List<List<Planned>>()
  for planned in plan {
    match planned {
      :item(value) => {
        parts.push(:item(value))
        values.push(value)
      }
      :blank(limits, inside) => {
        parts.push(:blank(limits))
        insides.push(inside)
      }
    }
  }

  added = if target is some(blank) { @sequence.fill(blank, parts) } else { @sequence.extend(parts) }
  for n, blank in added.blanks { @jobs.push(Job { blank, plan: insides[n] }) }
  for n, item in added.items {
    @promises.push(Promise { item, value: values[n], position: @sequence.position(item) })
  }

  @output.append(@sequence.release())
}

// Returns none if a fill is refused.
fn written(plan: [Planned], edit rng: random.Rng) -> Writer? {
  var writer = Writer {}
  writer.write(none, plan) catch _ { return none }
  while not writer.jobs.is_empty() {
    job = writer.jobs.swap_remove(rng.below(writer.jobs.size))
    writer.write(job.blank, job.plan) catch _ { return none }
  }

  writer
}

// Returns whether the plan that the seed gives keeps its limits.
fn check_plan(seed: u64) -> ignorable Bool {
  var planner = Planner { rng: random.new(seed) }
  plan = planner.plan(4)
  for _ in 0..5 {
    outcome = written(plan, edit planner.rng)
    expect (outcome is not none) == planner.keeps_limits
    writer = outcome else continue
    expect writer.output == List.filled_by(planner.item_count, n => Int(n))
    for Promise { item, value, position } in writer.promises {
      expect position.earliest <= value <= (position.latest else value)
      expect writer.sequence.position(item) == Position { earliest: value, latest: value }
    }
  }

  planner.keeps_limits
}

test "in any order, a plan is written just if it keeps its limits, and comes out the same" (
  seed: u64,
) {
  check_plan(seed)
}

test "that holds of many plans that keep their limits, and many that don't" {
  kept = List.filled_by(200, seed => check_plan(u64(seed)))
  expect 50 < kept.count(keeps_limits => keeps_limits) < 150
}
