// The tests that look inside a live tree, to count its calls. The others are in live_tests/.

import ./reference { numbers }
import ./samples { Family }

// These two let those others see private fields.
pub fn rounds_to_do<A: Algebra>(live: LiveTree<A>) -> List<List<Job>> { live.rounds }

pub fn has_nothing_set_aside<A: Algebra>(live: LiveTree<A>) -> Bool {
  live.old_labels.is_empty() and live.old_slots.is_empty()
}

// Each value and operation says how many calls have gone into it while calls were counted.
data Counting { calls: Calls }
type Calls = free | counted | forbidden

fn Counting.call(self) -> Int {
  match @calls {
    :free => 0
    :counted => 1
    :forbidden => panic("an operation was called")
  }
}

Counting is Algebra {
  Label = Int
  Value = Int
  Waiting = Int

  fn evaluate(self, _: Int, children: [Int]) -> Int { @call() + children.sum() }

  fn partial(self, _: Int, before: [Int], after: [Int]) -> Int {
    @call() + before.sum() + after.sum()
  }

  fn compose(self, outer: Int, inner: Int) -> Int { @call() + outer + inner }

  fn apply(self, waiting: Int, value: Int) -> Int { @call() + waiting + value }
}

fn check_calls(shape: Shape) {
  plan = Plan.new(shape)
  var live = LiveTree.new(Counting { calls: :free }, plan, numbers(shape), id: 1)
  live.memo.algebra.calls = :counted
  for node, step in live.memo.wiring.steps {
    limit = if shape.parent(node) is none { 0 } else { 5 * shape.size().bit_width() }
    expect live.value(node) <= limit
    expect match live.memo.work(step.job) {
      :finished(calls) => calls == 1
      :waiting(operation, _) => 1 <= operation.waiting <= 3
      :untouched => false
    }
  }
}

test "reads and jobs keep to their limits on calls, in every forest of up to eight nodes" {
  samples.each_forest(8, check_calls)
}

test "reads and jobs keep to their limits on calls in a large tree" {
  check_calls(samples.large(each(Family.all), 5000))
}

test "starting an update calls no operation, and nor does reading a root" {
  plan = Plan.new(samples.large(each(Family.all), 300))
  var live = LiveTree.new(Counting { calls: :free }, plan, numbers(plan.shape), id: 1)
  live.memo.algebra.calls = :forbidden
  live.start_update(List.filled_by(live.size() / 3, at => (Size(3 * at), 7)))
  expect live.is_updating() and live.value(live.size() - 1) == 0
}

test "calling an update off calls no operation" {
  plan = Plan.new(samples.large(each(Family.all), 300))
  var live = LiveTree.new(Counting { calls: :free }, plan, numbers(plan.shape), id: 1)
  live.start_update(List.filled_by(live.size() / 3, at => (Size(3 * at), 7)))
  live.run_round()
  live.memo.algebra.calls = :forbidden
  live.call_off()
  expect not live.is_updating()
}
