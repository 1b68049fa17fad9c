import parallel
import random
import ./arithmetic { Arithmetic, Operation }
import ./max_plus { MaxPlus }
import ./reference { Spelling, numbers }
import ./samples { Family, Growth }
import ./shape { Shape }
import ./tree { Tree }
import ./support/plain { plain_fold }

// Reads the tree in every way, and expects these labels and their plain fold.
fn check_reads(live: LiveTree<Spelling>, shape: Shape, labels: [Int]) {
  expected = plain_fold(Spelling {}, shape, labels)
  expect List.filled_by(live.size(), node => live.label(node)) == labels
  expect parallel.filled_by(live.size(), node => live.value(node)) == expected
  expect live.values() == expected
}

fn check_new(shape: Shape) {
  plan = Plan.new(shape)
  check_reads(LiveTree.new(Spelling {}, plan, numbers(shape), id: 1), shape, numbers(shape))
}

test "every forest of up to eight nodes starts with the plain fold's values" {
  samples.each_forest(8, check_new)
}

test "so does a generated forest" (steps: List<Growth>) { check_new(samples.grown(steps)) }

test "so does a large tree" { check_new(samples.large(each(Family.all), 600)) }

// Reads the tree before each round, and holds the update to its limits.
fn check_update(
  edit live: LiveTree<Spelling>,
  shape: Shape,
  edit labels: [Int],
  changes: [(Size, Int)],
) {
  var rounds = 0, jobs = 0
  live.start_update(changes)
  while live.is_updating() {
    check_reads(live, shape, labels)
    expect not live.jobs().is_empty()
    rounds += 1
    jobs += live.jobs().size
    live.run_round()
  }

  for (node, label) in changes { labels[node] = label }
  check_reads(live, shape, labels)

  (limit, nodes) = (5 * shape.size().bit_width(), Set.of(changes.map(change => change.0)))
  expect rounds <= limit and jobs <= limit * nodes.size and jobs <= shape.size()
}

test "each label of every forest of up to seven nodes can be changed" {
  samples.each_forest(7, shape => {
    plan = Plan.new(shape)
    var labels = numbers(shape), live = LiveTree.new(Spelling {}, plan, labels, id: 1)
    for node in 0..shape.size() {
      check_update(edit live, shape, edit labels, [(node, 100 + node)])
    }
  })
}

test "a large tree keeps up with updates of many sizes" {
  shape = samples.large(each(Family.all), 300)
  plan = Plan.new(shape)
  var labels = numbers(shape), live = LiveTree.new(Spelling {}, plan, labels, id: 1)
  var rng = random.new(1)
  for count in [1, 1, 1, 2, 5, 30, 1000] {
    changes = List.filled_by(count, _ => (Size(rng.below(shape.size())), rng.below(1000)))
    check_update(edit live, shape, edit labels, changes)
  }
}

// The values of these nodes, with spaces between them.
fn integers(live: LiveTree<Arithmetic>, nodes: [Size] = [0, 1, 2]) -> Text {
  nodes.map(node => "{live.value(node)}").join(" ")
}

test "10 - 2 * (3 + 4) follows its labels, and another live tree of its plan doesn't" {
  var tree = Tree<Operation>.new()
  three = tree.add(:add(3))
  sum = tree.add(:add(0), [three, tree.add(:add(4))])
  product = tree.add(:multiply(2), [sum])
  root = tree.add(:subtract, [tree.add(:add(10)), product])
  plan = Plan.new(tree.shape)
  var live = LiveTree.new(Arithmetic {}, plan, tree.labels, id: 1)
  other = LiveTree.new(Arithmetic {}, plan, tree.labels, id: 2)
  expect integers(live, [sum, product, root]) == "7 14 -4"

  live.update([(three, :add(5))])
  expect integers(live, [sum, product, root]) == "9 18 -8"
  live.update([(product, :add(1)), (root, :multiply(3))])
  expect integers(live, [sum, product, root]) == "9 10 300"
  expect integers(other, [root]) == "-4" and tree.labels[three] == :add(3)
}

test "a value can outgrow an Int, and come back" {
  var tree = Tree<Operation>.new()
  leaf = tree.add(:add(1))
  roots = [tree.add(:multiply(4), [leaf]), tree.add(:add(9))]
  plan = Plan.new(tree.shape)
  var live = LiveTree.new(Arithmetic {}, plan, tree.labels, id: 1)
  live.update([(leaf, :add(9_223_372_036_854_775_807))])
  expect integers(live, roots) == "36893488147419103228 9"
  live.update([(leaf, :add(1))])
  expect integers(live, roots) == "4 9"
}

test "arithmetic keeps to its plain fold" (steps: List<Growth>, changes: List<(u8, Operation)>) {
  shape = samples.grown(steps + [Growth { count: 2, is_reversed: false }])
  plan = Plan.new(shape)
  var labels = List.filled(shape.size(), Operation.add(3))
  var live = LiveTree.new(Arithmetic {}, plan, labels, id: 1)
  for (pick, label) in changes {
    node = Size(pick % shape.size())
    labels[node] = label
    live.update([(node, label)])
    expected = plain_fold(Arithmetic {}, shape, labels)
    expect live.values() == expected and live.value(node) == expected[node]
  }
}

test "so does max-plus" (steps: List<Growth>, changes: List<(u8, max_plus.Operation)>) {
  shape = samples.grown(steps + [Growth { count: 2, is_reversed: false }])
  plan = Plan.new(shape)
  var labels = List.filled(shape.size(), max_plus.Operation.plus(3))
  var live = LiveTree.new(MaxPlus {}, plan, labels, id: 1)
  for (pick, label) in changes {
    node = Size(pick % shape.size())
    labels[node] = label
    live.update([(node, label)])
    expected = plain_fold(MaxPlus {}, shape, labels)
    expect live.values() == expected and live.value(node) == expected[node]
  }
}

// This is for a star of three nodes, which is two leaves under a sum.
const one_plus_two: List<Operation> = [:add(1), :add(2), :add(0)]

test "an update with an unknown node is refused whole, and an empty one changes nothing" {
  plan = Plan.new(samples.large(:star, 3))
  var live = LiveTree.new(Arithmetic {}, plan, one_plus_two, id: 1)
  expect live.update([(0, :add(50)), (7, :add(0)), (3, :add(0))]) fails :unknown(7)
  expect live.update([(3, :add(0))]) fails :unknown(3)
  expect integers(live) == "1 2 3" and live.label(0) == :add(1) and not live.is_updating()

  live.start_update([])
  expect integers(live) == "1 2 3" and not live.is_updating()
}

test "a node that's listed twice keeps its old label until the end, and then has the later one" {
  plan = Plan.new(samples.large(:star, 3))
  var live = LiveTree.new(Arithmetic {}, plan, one_plus_two, id: 1)
  live.start_update([(0, :add(10)), (1, :add(20)), (0, :add(30))])
  while live.is_updating() {
    expect live.label(0) == :add(1) and integers(live) == "1 2 3"
    expect live.update([(1, :add(5))]) fails :under_way
    live.run_round()
  }

  expect live.label(0) == :add(30) and integers(live) == "30 20 50"
  expect live.old_labels.is_empty() and live.old_slots.is_empty()
}

// Labels needn't be values that can be copied or compared.
unique type Token { number: Int }
data Tokens {}

Tokens is Algebra {
  Label = Token
  Value = Int
  Waiting = Int

  fn evaluate(self, label: Token, children: [Int]) -> Int { label.number + children.sum() }

  fn partial(self, label: Token, before: [Int], after: [Int]) -> Int {
    label.number + before.sum() + after.sum()
  }

  fn compose(self, outer: Int, inner: Int) -> Int { outer + inner }

  fn apply(self, waiting: Int, value: Int) -> Int { waiting + value }
}

test "a live tree can own labels that can't be copied" {
  plan = Plan.new(samples.large(:spine, 5))
  var live = LiveTree.new(Tokens {}, plan, List.filled_by(5, _ => Token { number: 1 }), id: 1)
  live.update([(1, Token { number: 10 })])
  expect live.label(1).number == 10 and live.values() == [1, 11, 12, 13, 14]

  live.start_update([(1, Token { number: 20 })])
  live.call_off()
  live.run_round()
  expect live.label(1).number == 10 and live.values() == [1, 11, 12, 13, 14]
}

test "a refused update says what's wrong" {
  expect "{BadUpdate.under_way}" == "another update is under way"
  expect "{BadUpdate.unknown(7)}" == "there is no node 7"
}

fn all_outcomes<A: Algebra>(live: LiveTree<A>) -> List<LiveOutcome<A>> {
  parallel.filled_by(live.jobs().size, index => live.work(index))
}

fn finish<A: Algebra>(edit live: LiveTree<A>) {
  while live.is_updating() { live.end_round(all_outcomes(live)) }
}

test "each round of an update by hand gives the old values, and refuses a second update" {
  plan = Plan.new(samples.large(:star, 3))
  var live = LiveTree.new(Arithmetic {}, plan, one_plus_two, id: 1)
  live.start_update([(0, :add(10))])
  while live.is_updating() {
    expect live.start_update([(1, :add(5))]) fails :under_way
    expect live.start_update([]) fails :under_way
    expect live.start_update([(7, :add(5))]) fails :under_way
    expect live.end_round([]) fails :missing(0)
    expect integers(live) == "1 2 3" and live.label(0) == :add(1)
    live.end_round(all_outcomes(live))
  }

  expect integers(live) == "10 2 12" and live.label(0) == :add(10)
}

test "an earlier update's outcomes are refused, and so are another live tree's" {
  plan = Plan.new(samples.large(:star, 3))
  var live = LiveTree.new(Arithmetic {}, plan, one_plus_two, id: 1)
  var other = LiveTree.new(Arithmetic {}, plan, one_plus_two, id: 2)
  live.start_update([(0, :add(10))])
  kept = all_outcomes(live)
  finish(edit live)
  other.update([(0, :add(10))])
  expect live.end_round(kept) fails :from_another_round

  live.start_update([(0, :add(20))])
  other.start_update([(0, :add(20))])
  (own, foreign) = (all_outcomes(live), all_outcomes(other))
  expect live.end_round(kept) fails :from_another_round
  expect live.end_round(foreign) fails :from_another_run
  expect live.end_round(own + kept + foreign) fails :from_another_round
  expect live.end_round(own + foreign + kept) fails :from_another_run
  finish(edit live)
  expect integers(live) == "20 2 22"
}

test "live trees with the same id aren't told apart, unless their jobs differ" {
  plan = Plan.new(samples.large(:star, 3))
  var live = LiveTree.new(Arithmetic {}, plan, one_plus_two, id: 1)
  var twin = copy live, other = copy live
  live.start_update([(0, :add(10))])
  twin.start_update([(0, :add(10))])
  other.start_update([(1, :add(10))])
  expect live.end_round(all_outcomes(other)) fails :from_another_round
  live.end_round(all_outcomes(twin))
  finish(edit live)
  expect integers(live) == "10 2 12"
}

test "each pass of a parallel loop can update a live tree of its own" {
  plan = Plan.new(samples.large(:star, 3))
  values = parallel.filled_by(3, id => {
    var live = LiveTree.new(Arithmetic {}, plan, one_plus_two, id)
    live.update([(0, :add(id))])
    integers(live)
  })

  expect values == ["0 2 2", "1 2 3", "2 2 4"]
}

// 10 - 2 * (3 + 4), and the nodes that the tests change.
data Formula { tree: Tree<Operation>, three: Size, four: Size, ten: Size, product: Size }

fn Formula.new() -> Formula {
  var tree = Tree<Operation>.new()
  (three, four, ten) = (tree.add(:add(3)), tree.add(:add(4)), tree.add(:add(10)))
  product = tree.add(:multiply(2), [tree.add(:add(0), [three, four])])
  _ = tree.add(:subtract, [ten, product])
  Formula { tree, three, four, ten, product }
}

const sum_product_root: List<Size> = [3, 4, 5]

test "an update can be called off before its first round" {
  Formula { tree, three, four, .. } = Formula.new()
  plan = Plan.new(tree.shape)
  var live = LiveTree.new(Arithmetic {}, plan, tree.labels, id: 1)
  expect integers(live, sum_product_root) == "7 14 -4"

  live.start_update([(three, :add(5))])
  live.call_off()
  expect not live.is_updating() and live.jobs().is_empty() and live.label(three) == :add(3)
  live.update([(four, :add(7))])
  expect integers(live, sum_product_root) == "10 20 -10"
}

test "or after any of its rounds but the last" {
  Formula { tree, three, ten, product, .. } = Formula.new()
  plan = Plan.new(tree.shape)
  var started = LiveTree.new(Arithmetic {}, plan, tree.labels, id: 1)
  started.start_update([(three, :add(5)), (product, :add(1))])
  expect started.rounds.size > 1
  while started.is_updating() {
    var live = copy started
    live.call_off()
    expect integers(live, sum_product_root) == "7 14 -4"
    live.update([(ten, :add(20))])
    expect integers(live, sum_product_root) == "7 14 6"
    started.end_round(all_outcomes(started))
  }
}

test "with no update under way, calling off is refused, and finished updates stay" {
  plan = Plan.new(samples.large(:star, 3))
  var live = LiveTree.new(Arithmetic {}, plan, one_plus_two, id: 1)
  expect live.call_off() fails NotUpdating {}
  live.start_update([])
  expect live.call_off() fails NotUpdating {}

  live.update([(0, :add(10))])
  expect live.call_off() fails NotUpdating {}
  expect integers(live) == "10 2 12"

  live.start_update([(1, :add(5))])
  live.call_off()
  expect live.call_off() fails NotUpdating {}
  expect integers(live) == "10 2 12"
  expect "{NotUpdating {}}" == "no update is under way"
}

test "the outcomes of an update that was called off are refused, though the next has its jobs" {
  plan = Plan.new(samples.large(:star, 3))
  var live = LiveTree.new(Arithmetic {}, plan, one_plus_two, id: 1)
  live.start_update([(0, :add(10))])
  (jobs, late) = (copy live.jobs(), all_outcomes(live))
  live.call_off()
  expect live.end_round(late) fails :from_another_round

  live.start_update([(0, :add(20))])
  expect live.jobs() == jobs
  expect live.end_round(late) fails :from_another_round
  finish(edit live)
  expect integers(live) == "20 2 22"
}

test "with no update under way, a round can be asked for, and changes nothing" {
  Formula { tree, three, four, .. } = Formula.new()
  plan = Plan.new(tree.shape)
  var live = LiveTree.new(Arithmetic {}, plan, tree.labels, id: 1)
  live.start_update([(three, :add(5))])
  late = all_outcomes(live)
  live.call_off()
  live.end_round([])
  expect live.end_round(late) fails :from_another_round

  live.start_update([])
  live.run_round()
  expect not live.is_updating() and integers(live, sum_product_root) == "7 14 -4"
  live.update([(four, :add(7))])
  expect integers(live, sum_product_root) == "10 20 -10"
}

test "a copy with another id refuses the outcome of an update that started after it was saved" {
  plan = Plan.new(samples.large(:spine, 1))
  var live = LiveTree.new(Arithmetic {}, plan, [:add(1)], id: 1), saved = live.copy_with_id(2)
  live.start_update([(0, :add(100))])
  late = all_outcomes(live)
  saved.start_update([(0, :add(5))])
  expect saved.end_round(late) fails :from_another_run
  expect saved.label(0) == :add(1) and integers(saved, [0]) == "1"

  finish(edit saved)
  expect saved.label(0) == :add(5) and integers(saved, [0]) == "5"
  live.end_round(late)
  expect live.label(0) == :add(100) and integers(live, [0]) == "100"
}

test "a copy has the update that's under way, and goes its own way from there" {
  Formula { tree, three, .. } = Formula.new()
  plan = Plan.new(tree.shape)
  var live = LiveTree.new(Arithmetic {}, plan, tree.labels, id: 1)
  live.start_update([(three, :add(5))])
  live.run_round()
  var other = live.copy_with_id(2)
  expect other.is_updating() and other.jobs() == live.jobs()
  expect integers(other, sum_product_root) == "7 14 -4"

  finish(edit other)
  expect integers(other, sum_product_root) == "9 18 -8"
  live.call_off()
  expect integers(live, sum_product_root) == "7 14 -4"
}

// Calls the unwanted update off before each of its rounds. The next update then has to go just as
// it does in a live tree that never saw the first.
fn check_call_off(shape: Shape, unwanted: [(Size, Int)], next: [(Size, Int)]) {
  plan = Plan.new(shape)
  untouched = LiveTree.new(Spelling {}, plan, numbers(shape), id: 1)
  var started = copy untouched
  started.start_update(unwanted)
  while started.is_updating() {
    var live = copy started, other = copy untouched, labels = numbers(shape)
    live.call_off()
    expect live.old_labels.is_empty() and live.old_slots.is_empty()
    check_reads(live, shape, labels)

    live.start_update(next)
    other.start_update(next)
    expect live.rounds == other.rounds
    finish(edit live)
    for (node, label) in next { labels[node] = label }
    check_reads(live, shape, labels)
    started.run_round()
  }
}

test "an update that's called off leaves no trace, in every forest of up to five nodes" {
  samples.each_forest(5, shape => {
    for first in 0..shape.size() {
      for second in 0..shape.size() { check_call_off(shape, [(first, 100)], [(second, 200)]) }
    }
  })
}

test "nor does one of any size in a large tree" {
  shape = samples.large(each(Family.all), 200)
  var rng = random.new(1)
  for count in [1, 10, 500] {
    changes = List.filled_by(count + 3, at => (Size(rng.below(shape.size())), 1000 + at))
    check_call_off(shape, changes[..count], changes[count..])
  }
}

// What a caller may do next. A node's number is taken modulo one more than the tree's size.
type Action =
  | start(List<(u8, Int)>)
  | run_round
  | by_hand(u64)
  | leave_out(u8)
  | add_late(u8)
  | call_off

test "any series of calls agrees with a plain list of labels" (
  steps: List<Growth>,
  actions: List<Action>,
) {
  shape = samples.grown(steps)
  plan = Plan.new(shape)
  var labels = numbers(shape), next_labels = numbers(shape), late = List<LiveOutcome<Spelling>>()
  var live = LiveTree.new(Spelling {}, plan, labels, id: 1)
  for action in actions {
    var outcomes = all_outcomes(live)
    match action {
      :start(picks) => {
        changes = picks.map(((pick, label)) => (Size(pick % (shape.size() + 1)), label))
        if live.is_updating() {
          expect live.start_update(changes) fails :under_way
        } else if changes.any(change => change.0 == shape.size()) {
          expect live.start_update(changes) fails :unknown(node) and node == shape.size()
        } else {
          live.start_update(changes)
          expect live.is_updating() == not changes.is_empty()
          for (node, label) in changes { next_labels[node] = label }
        }
      }
      :run_round => {
        late.extend(outcomes)
        live.run_round()
      }
      :by_hand(seed) => {
        var rng = random.new(seed)
        late.extend(outcomes)
        if not outcomes.is_empty() { outcomes.push(live.work(rng.below(outcomes.size))) }
        rng.shuffle(edit outcomes)
        live.end_round(outcomes)
      }
      :leave_out(pick) => if live.is_updating() {
        lost = pick % outcomes.size
        _ = outcomes.remove(lost)
        expect live.end_round(outcomes) fails :missing(index) and index == lost
      }
      :add_late(pick) => if not late.is_empty() {
        outcomes.push(late[pick % late.size])
        expect live.end_round(outcomes) fails :from_another_round
      }
      :call_off => if live.is_updating() {
        late.extend(outcomes)
        live.call_off()
        expect not live.is_updating()
        next_labels = labels
      } else {
        expect live.call_off() fails NotUpdating {}
      }
    }

    if not live.is_updating() { labels = next_labels }
    check_reads(live, shape, labels)
  }
}

// A live tree, its id, and the labels that it should have now and after its update.
data Version { live: LiveTree<Spelling>, id: Int, labels: List<Int>, next_labels: List<Int> }

// What a caller who keeps several versions may do with one of them.
type Move = save | start(u8, Int) | end_round | call_off
type Moves = List<(u8, Move)> where it.size <= 40

test "however copies are made, each takes just its own outcomes" (
  steps: List<Growth>,
  moves: Moves,
) {
  shape = samples.grown(steps + [Growth { count: 2, is_reversed: false }])
  plan = Plan.new(shape)
  first = LiveTree.new(Spelling {}, plan, numbers(shape), id: 0)
  var versions =
    [Version { live: first, id: 0, labels: numbers(shape), next_labels: numbers(shape) }].list()
  var made = List<(Int, LiveOutcome<Spelling>)>()
  for (pick, move) in moves {
    at = pick % versions.size
    var own = copy versions[at]
    match move {
      :save => {
        id = versions.size
        versions.push(Version { ..own, live: own.live.copy_with_id(id), id })
        expect versions[id].live.jobs() == own.live.jobs()
      }
      :start(node, label) => if not own.live.is_updating() {
        own.live.start_update([(Size(node % shape.size()), label)])
        own.next_labels[node % shape.size()] = label
      }
      :end_round => own.live.end_round(all_outcomes(own.live))
      :call_off => if own.live.is_updating() {
        own.live.call_off()
        own.next_labels = own.labels
      }
    }

    if not own.live.is_updating() { own.labels = own.next_labels }
    for outcome in all_outcomes(own.live) { made.push((own.id, outcome)) }
    versions[at] = own
    for edit version in versions {
      for (id, outcome) in made.last_items(8) {
        if id != version.id {
          expect version.live.end_round([outcome]) fails :from_another_run
        }
      }

      check_reads(version.live, shape, version.labels)
    }
  }
}

// Each value and operation says how many calls have gone into it while calls were counted.
data Counting { calls: Calls }
type Calls = free | counted | forbidden

fn Counting.call(self) -> Int {
  match @calls {
    :free => 0
    :counted => 1
    :forbidden => panic("an operation was called")
  }
}

Counting is Algebra {
  Label = Int
  Value = Int
  Waiting = Int

  fn evaluate(self, _: Int, children: [Int]) -> Int { @call() + children.sum() }

  fn partial(self, _: Int, before: [Int], after: [Int]) -> Int {
    @call() + before.sum() + after.sum()
  }

  fn compose(self, outer: Int, inner: Int) -> Int { @call() + outer + inner }

  fn apply(self, waiting: Int, value: Int) -> Int { @call() + waiting + value }
}

fn check_calls(shape: Shape) {
  plan = Plan.new(shape)
  var live = LiveTree.new(Counting { calls: :free }, plan, numbers(shape), id: 1)
  live.memo.algebra.calls = :counted
  for node, step in live.memo.wiring.steps {
    limit = if shape.parent(node) is none { 0 } else { 5 * shape.size().bit_width() }
    expect live.value(node) <= limit
    expect match live.memo.work(step.job) {
      :finished(calls) => calls == 1
      :waiting(operation, _) => 1 <= operation.waiting <= 3
      :untouched => false
    }
  }
}

test "reads and jobs keep to their limits on calls, in every forest of up to eight nodes" {
  samples.each_forest(8, check_calls)
}

test "so they do in a large tree" { check_calls(samples.large(each(Family.all), 5000)) }

test "starting an update calls no operation, and nor does reading a root" {
  plan = Plan.new(samples.large(each(Family.all), 300))
  var live = LiveTree.new(Counting { calls: :free }, plan, numbers(plan.shape), id: 1)
  live.memo.algebra.calls = :forbidden
  live.start_update(List.filled_by(live.size() / 3, at => (Size(3 * at), 7)))
  expect live.is_updating() and live.value(live.size() - 1) == 0
}

test "nor does calling an update off" {
  plan = Plan.new(samples.large(each(Family.all), 300))
  var live = LiveTree.new(Counting { calls: :free }, plan, numbers(plan.shape), id: 1)
  live.start_update(List.filled_by(live.size() / 3, at => (Size(3 * at), 7)))
  live.run_round()
  live.memo.algebra.calls = :forbidden
  live.call_off()
  expect not live.is_updating()
}

test "a live tree of an empty tree has no values, and takes only an empty update" {
  plan = Plan.new(Shape.new())
  var live = LiveTree.new(Arithmetic {}, plan, [], id: 1)
  expect live.values().is_empty()
  live.update([])
  live.run_round()
  expect live.update([(0, :add(1))]) fails :unknown(0)
  expect live.copy_with_id(2).values().is_empty()
}

test "a node that's given the label that it already has counts as changed" {
  plan = Plan.new(samples.large(:star, 3))
  var live = LiveTree.new(Arithmetic {}, plan, one_plus_two, id: 1)
  live.start_update([(0, :add(1))])
  expect live.is_updating() and live.jobs().size == 1
  expect live.start_update([(0, :add(1))]) fails :under_way
  finish(edit live)
  expect integers(live) == "1 2 3"
}

test "a copy under the same id takes the original's outcomes" {
  plan = Plan.new(samples.large(:star, 3))
  var live = LiveTree.new(Arithmetic {}, plan, one_plus_two, id: 1)
  live.start_update([(0, :add(10))])
  var twin = live.copy_with_id(1)
  while live.is_updating() {
    twin.end_round(all_outcomes(live))
    live.run_round()
  }

  expect not twin.is_updating()
  expect integers(live) == "10 2 12" and integers(twin) == "10 2 12"
}

test "after calling off, the first of a copy's outcomes and its own gives the reason" {
  plan = Plan.new(samples.large(:star, 3))
  var live = LiveTree.new(Arithmetic {}, plan, one_plus_two, id: 1)
  live.start_update([(0, :add(10))])
  (own, foreign) = (all_outcomes(live), all_outcomes(live.copy_with_id(2)))
  live.call_off()
  expect live.end_round(foreign + own) fails :from_another_run
  expect live.end_round(own + foreign) fails :from_another_round
  expect integers(live) == "1 2 3"
}

test "a max-plus value can leave minus infinity, and come back" {
  var tree = Tree<max_plus.Operation>.new()
  leaf = tree.add(:max)
  task = tree.add(:plus(100), [leaf])
  root = tree.add(:max, [task, tree.add(:plus(-4))])
  plan = Plan.new(tree.shape)
  var live = LiveTree.new(MaxPlus {}, plan, tree.labels, id: 1)
  expect live.value(task) == :minus_infinity and live.value(root) == :finite(-4)
  live.update([(leaf, :plus(1))])
  expect live.value(task) == :finite(101) and live.value(root) == :finite(101)
  live.update([(leaf, :max)])
  expect live.value(task) == :minus_infinity and live.value(root) == :finite(-4)
}

test "a wide product follows one of its factors to zero, and below" {
  plan = Plan.new(samples.large(:star, 101))
  labels = List.filled(100, Operation.add(2)) + [Operation.multiply(1)]
  var live = LiveTree.new(Arithmetic {}, plan, labels, id: 1)
  expect integers(live, [100]) == "1267650600228229401496703205376"
  live.update([(49, :add(0))])
  expect integers(live, [100]) == "0"
  live.update([(49, :add(-2))])
  expect integers(live, [100]) == "-1267650600228229401496703205376"
}
