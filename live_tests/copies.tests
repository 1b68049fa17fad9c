// Copies of a live tree, under another id or the same one.

import treefold { LiveTree, Plan }
import treefold/arithmetic { Arithmetic }
import /samples
import ./helpers { Formula, all_outcomes, finish, integers, one_plus_two }

test "a copy with another id refuses the outcome of an update that started after it was saved" {
  plan = Plan.new(samples.large(:spine, 1))
  var live = LiveTree.new(Arithmetic {}, plan, [:add(1)], id: 1), saved = live.copy_with_id(2)
  live.start_update([(0, :add(100))])
  late = all_outcomes(live)
  saved.start_update([(0, :add(5))])
  expect saved.end_round(late) fails :from_another_run
  expect saved.label(0) == :add(1) and integers(saved, [0]) == "1"

  finish(edit saved)
  expect saved.label(0) == :add(5) and integers(saved, [0]) == "5"
  live.end_round(late)
  expect live.label(0) == :add(100) and integers(live, [0]) == "100"
}

test "a copy has the update that's under way, and goes its own way from there" {
  formula = Formula.new()
  var live = formula.live()
  live.start_update([(formula.three, :add(5))])
  live.run_round()
  var other = live.copy_with_id(2)
  expect other.is_updating() and other.jobs() == live.jobs()
  expect formula.sum_product_root(other) == "7 14 -4"

  finish(edit other)
  expect formula.sum_product_root(other) == "9 18 -8"
  live.call_off()
  expect formula.sum_product_root(live) == "7 14 -4"
}

test "a copy under the same id takes the original's outcomes" {
  var live = one_plus_two()
  live.start_update([(0, :add(10))])
  var twin = live.copy_with_id(1)
  while live.is_updating() {
    twin.end_round(all_outcomes(live))
    live.run_round()
  }

  expect not twin.is_updating()
  expect integers(live) == "10 2 12" and integers(twin) == "10 2 12"
}

test "after calling off, the first of a copy's outcomes and its own gives the reason" {
  var live = one_plus_two()
  live.start_update([(0, :add(10))])
  (own, foreign) = (all_outcomes(live), all_outcomes(live.copy_with_id(2)))
  live.call_off()
  expect live.end_round(foreign + own) fails :from_another_run
  expect live.end_round(own + foreign) fails :from_another_round
  expect integers(live) == "1 2 3"
}
