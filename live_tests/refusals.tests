// Which updates and outcomes a live tree refuses.

import treefold { BadUpdate }
import ./helpers { Formula, all_outcomes, finish, integers, one_plus_two }

test "an update with an unknown node is refused whole, and an empty one changes nothing" {
  var live = one_plus_two()
  expect live.update([(0, :add(50)), (7, :add(0)), (3, :add(0))]) fails :unknown(7)
  expect live.update([(3, :add(0))]) fails :unknown(3)
  expect integers(live) == "1 2 3" and live.label(0) == :add(1) and not live.is_updating()

  live.start_update([])
  expect integers(live) == "1 2 3" and not live.is_updating()
}

test "a refused update says what's wrong" {
  expect "{BadUpdate.under_way}" == "another update is under way"
  expect "{BadUpdate.unknown(7)}" == "there is no node 7"
}

test "each round of an update by hand gives the old values, and refuses a second update" {
  var live = one_plus_two()
  live.start_update([(0, :add(10))])
  while live.is_updating() {
    expect live.start_update([(1, :add(5))]) fails :under_way
    expect live.start_update([]) fails :under_way
    expect live.start_update([(7, :add(5))]) fails :under_way
    expect live.end_round([]) fails :missing(0)
    expect integers(live) == "1 2 3" and live.label(0) == :add(1)
    live.end_round(all_outcomes(live))
  }

  expect integers(live) == "10 2 12" and live.label(0) == :add(10)
}

test "an earlier update's outcomes are refused, and so are another live tree's" {
  var live = one_plus_two()
  var other = one_plus_two(id: 2)
  live.start_update([(0, :add(10))])
  kept = all_outcomes(live)
  finish(edit live)
  other.update([(0, :add(10))])
  expect live.end_round(kept) fails :from_another_round

  live.start_update([(0, :add(20))])
  other.start_update([(0, :add(20))])
  (own, foreign) = (all_outcomes(live), all_outcomes(other))
  expect live.end_round(kept) fails :from_another_round
  expect live.end_round(foreign) fails :from_another_run
  expect live.end_round(own + kept + foreign) fails :from_another_round
  expect live.end_round(own + foreign + kept) fails :from_another_run
  finish(edit live)
  expect integers(live) == "20 2 22"
}

test "live trees with the same id aren't told apart, unless their jobs differ" {
  var live = one_plus_two()
  var twin = copy live, other = copy live
  live.start_update([(0, :add(10))])
  twin.start_update([(0, :add(10))])
  other.start_update([(1, :add(10))])
  expect live.end_round(all_outcomes(other)) fails :from_another_round
  live.end_round(all_outcomes(twin))
  finish(edit live)
  expect integers(live) == "10 2 12"
}

test "with no update under way, a round can be asked for, and changes nothing" {
  formula = Formula.new()
  var live = formula.live()
  live.start_update([(formula.three, :add(5))])
  late = all_outcomes(live)
  live.call_off()
  live.end_round([])
  expect live.end_round(late) fails :from_another_round

  live.start_update([])
  live.run_round()
  expect not live.is_updating() and formula.sum_product_root(live) == "7 14 -4"
  live.update([(formula.four, :add(7))])
  expect formula.sum_product_root(live) == "10 20 -10"
}
