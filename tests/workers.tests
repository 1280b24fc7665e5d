import blanks { Blank, Collected, Handle, Item, Limits, Position, Refusal, Sequence }
import tasks

// Each item's value is the position that it should end up in.
type Draft {
  sequence: Sequence<Int> = Sequence.new(),
  promises: List<Promise> = [],
  printed: List<Int> = [],
  collected: Map<Handle, i128> = Map(),
}

data Promise { item: Item, value: Int, position: Position }

shared port Report = Draft { start, revise, split, close, output }

fn Draft.start(edit self, size: Int) -> Blank { @sequence.append_blank(Limits { max: size + 2 }) }

fn Draft.revise(edit self, blank: Blank, limits: Limits) fails Refusal {
  @sequence.revise(blank, limits)
  @catch_up()
}

fn Draft.split(edit self, blank: Blank, value: Int) -> List<Blank> fails Refusal {
  added = @sequence.fill(blank, [:blank(Limits {}), :item(value), :blank(Limits {})])
  item = added.items[0]
  @sequence.watch(:item(item))
  @promises.push(Promise { item, value, position: @sequence.position(item) })
  @catch_up()
  added.blanks
}

fn Draft.close(edit self, blank: Blank) fails Refusal {
  @sequence.fill(blank, [])
  @catch_up()
}

fn Draft.output(self) -> List<Int> { @printed }

fn Draft.catch_up(edit self) {
  @printed.append(@sequence.release())
  for Collected { handle, position } in @sequence.collect() {
    expect @collected.put(handle, position) is none
  }

  for edit promise in @promises {
    now = @sequence.position(promise.item)
    expect @collected.get(:item(promise.item)).map(position => Int(position))
      == if now.is_certain() { some(promise.value) } else { none }
    expect promise.position.earliest <= now.earliest <= promise.value
    expect now.latest is some(latest)
      and promise.position.latest is some(promised)
      and promise.value <= latest <= promised
    promise.position = now
  }
}

type Margin = Int where 0 <= it <= 2

// Writes the middle number, and hands each half to another worker. First it may revise its
// blank, to within some margin of what it will write.
fn write(blank: Blank, from: Int, to: Int, delays: [u8], margins: [Margin?]) {
  delay = Duration.from_ms(delays[from + to])
  _ = tasks.sleep(delay)
  if margins[from + to] is some(margin) {
    Report.revise(blank, Limits { min: max(to - from - margin, 0), max: to - from + margin })
    _ = tasks.sleep(delay)
  }

  if from == to { return Report.close(blank) }
  middle = (from + to) / 2
  halves = Report.split(blank, middle)
  _ = tasks.all(
    () => write(halves[0], from, middle, delays, margins),
    () => write(halves[1], middle + 1, to, delays, margins),
  )
}

test "however workers interleave, ranges narrow, watches end on time and the report is the same" (
  delays: [u8; 31],
  margins: [Margin?; 31],
) with Report = Draft {} {
  write(Report.start(15), 0, 15, delays, if each(false, true) { margins } else { [none; 31] })
  expect Report.output() == List.filled_by(15, n => Int(n))
}
