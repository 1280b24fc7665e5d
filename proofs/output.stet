// Why an item comes out where its range said.

part of proved

spec fn is_released_at(sequence: Sequence<Int>, at: Int, value: Int) -> Bool {
  sequence.rows.get(at) is some(:item(_, own)) and own == value
}

// Each item of an earlier sequence still has its handle, its value, and no wider a range.
spec fn keeps_items(now: Sequence<Int>, earlier: Sequence<Int>) -> Bool {
  now.narrows(earlier) and every row in earlier.rows { row is :blank(_) or now.rows.has(row) }
}

proof fn is_out_or_later(run: Run, item: Item, value: Int) {
  require run.sequence.rows.has(Row<Int>.item(item, value))

  spec range = run.sequence.range_of(:item(item))
  claim if range.min < run.output.size {
    range == only(range.min) and run.output.get(range.min) == value
  } else {
    run.sequence.entries().size > 0
  }

  at = run.sequence.rows.find(Row<Int>.item(item, value)) else 0
  if at < run.output.size {
    blanks.released_is_certain(run.sequence, at)
  } else {
    blanks.comes_after_released(run.sequence, at)
  }
}
