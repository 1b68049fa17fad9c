// Calling off an update that's under way.

import random
import treefold { LiveTree, NotUpdating, Plan, Shape }
import /live { has_nothing_set_aside, rounds_to_do }
import /reference { Spelling, numbers }
import /samples { Family }
import ./helpers { Formula, all_outcomes, check_reads, finish, integers, one_plus_two }

// Calls the unwanted update off before each of its rounds. The next update then has to go just as
// it does in a live tree that never saw the first.
fn check_call_off(shape: Shape, unwanted: [(Size, Int)], next: [(Size, Int)]) {
  plan = Plan.new(shape)
  untouched = LiveTree.new(Spelling {}, plan, numbers(shape), id: 1)
  var started = copy untouched
  started.start_update(unwanted)
  while started.is_updating() {
    var live = copy started, other = copy untouched, labels = numbers(shape)
    live.call_off()
    expect has_nothing_set_aside(live)
    check_reads(live, shape, labels)

    live.start_update(next)
    other.start_update(next)
    expect rounds_to_do(live) == rounds_to_do(other)
    finish(edit live)
    for (node, label) in next { labels[node] = label }
    check_reads(live, shape, labels)
    started.run_round()
  }
}

test "an update can be called off before its first round" {
  formula = Formula.new()
  var live = formula.live()
  expect formula.sum_product_root(live) == "7 14 -4"

  live.start_update([(formula.three, :add(5))])
  live.call_off()
  expect not live.is_updating() and live.jobs().is_empty() and live.label(formula.three) == :add(3)
  live.update([(formula.four, :add(7))])
  expect formula.sum_product_root(live) == "10 20 -10"
}

test "an update can be called off after any of its rounds but the last" {
  formula = Formula.new()
  var started = formula.live()
  started.start_update([(formula.three, :add(5)), (formula.product, :add(1))])
  expect rounds_to_do(started).size > 1
  while started.is_updating() {
    var live = copy started
    live.call_off()
    expect formula.sum_product_root(live) == "7 14 -4"
    live.update([(formula.ten, :add(20))])
    expect formula.sum_product_root(live) == "7 14 6"
    started.end_round(all_outcomes(started))
  }
}

test "with no update under way, calling off is refused, and finished updates stay" {
  var live = one_plus_two()
  expect live.call_off() fails NotUpdating {}
  live.start_update([])
  expect live.call_off() fails NotUpdating {}

  live.update([(0, :add(10))])
  expect live.call_off() fails NotUpdating {}
  expect integers(live) == "10 2 12"

  live.start_update([(1, :add(5))])
  live.call_off()
  expect live.call_off() fails NotUpdating {}
  expect integers(live) == "10 2 12"
  expect "{NotUpdating {}}" == "no update is under way"
}

test "the outcomes of an update that was called off are refused, though the next has its jobs" {
  var live = one_plus_two()
  live.start_update([(0, :add(10))])
  (jobs, late) = (copy live.jobs(), all_outcomes(live))
  live.call_off()
  expect live.end_round(late) fails :from_another_round

  live.start_update([(0, :add(20))])
  expect live.jobs() == jobs
  expect live.end_round(late) fails :from_another_round
  finish(edit live)
  expect integers(live) == "20 2 22"
}

test "an update that's called off leaves no trace, in every forest of up to five nodes" {
  samples.each_forest(5, shape => {
    for first in 0..shape.size() {
      for second in 0..shape.size() { check_call_off(shape, [(first, 100)], [(second, 200)]) }
    }
  })
}

test "an update of any size that's called off leaves no trace in a large tree" {
  shape = samples.large(each(Family.all), 200)
  var rng = random.new(1)
  for count in [1, 10, 500] {
    changes = List.filled_by(count + 3, at => (Size(rng.below(shape.size())), 1000 + at))
    check_call_off(shape, changes[..count], changes[count..])
  }
}
