// The words of a refusal.
import blanks { Limits, Misfit, Refusal, Sequence, Span }
import ./helpers { lines }

test "a refusal says what was offered and what would fit" {
  misfit = Misfit { length: Span { min: 4, max: 4 }, room: Span { min: 2, max: 3 } }
  expect "{Refusal.too_long(misfit)}" == "a fill of 4 is too long for a blank that takes 2 to 3"

  short = Misfit { length: Span { min: 0, max: 1 }, room: Span { min: 2, max: none } }
  expect "{Refusal.too_short(short)}"
    == "a fill of 0 to 1 is too short for a blank that takes 2 or more"
  expect "{Refusal.not_open}" == "the blank isn't open"
}

test "a refused revision isn't called a fill" {
  var sequence = Sequence<Text>.new()
  outer = sequence.append_blank(Limits.exactly(10))
  added = sequence.fill(outer, [:blank(Limits {}), :item("x"), :blank(Limits { min: 1, max: 4 })])
  p = added.blanks[0]
  expect sequence.revise(p, Limits { min: 9 }) fails long
    and "{long}" == "a revision to 9 or more is too long for a blank that takes 5 to 8"
  expect sequence.revise(p, Limits { max: 4 }) fails short
    and "{short}" == "a revision to 0 to 4 is too short for a blank that takes 5 to 8"
  expect sequence.fill(p, [:blank(Limits { min: 9 })]) fails filled
    and "{filled}" == "a fill of 9 or more is too long for a blank that takes 5 to 8"

  sequence.fill(p, lines(5))
  expect sequence.revise(p) fails closed and "{closed}" == "the blank isn't open"
}
