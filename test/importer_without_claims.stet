// An importer that makes no claim, and has ordinary operations of several kinds. Its release still
// proves some of the package's claims again for them. slow/importer.sh releases it as a project.

import big { Integer }
import treefold { Algebra, LiveTree, Plan, Tree, fold }

// A node's label plus its children.
data Total {}

Total is Algebra {
  Label = Int
  Value = Integer
  Waiting = Integer

  fn evaluate(self, label: Int, children: [Integer]) -> Integer {
    var total = Integer.from_int(label)
    for child in children { total = total.add(child) }
    total
  }

  fn partial(self, label: Int, before: [Integer], after: [Integer]) -> Integer {
    @evaluate(label, before).add(@evaluate(0, after))
  }

  fn compose(self, outer: Integer, inner: Integer) -> Integer { outer.add(inner) }

  fn apply(self, waiting: Integer, value: Integer) -> Integer { waiting.add(value) }
}

// The set of the labels at and below a node.
data Members {}

Members is Algebra {
  Label = Int
  Value = Set<Int>
  Waiting = Set<Int>

  fn evaluate(self, label: Int, children: [Set<Int>]) -> Set<Int> {
    var members = Set.of([label])
    for child in children { members.add_all(child) }
    members
  }

  fn partial(self, label: Int, before: [Set<Int>], after: [Set<Int>]) -> Set<Int> {
    @evaluate(label, before).union(@evaluate(label, after))
  }

  fn compose(self, outer: Set<Int>, inner: Set<Int>) -> Set<Int> { outer.union(inner) }

  fn apply(self, waiting: Set<Int>, value: Set<Int>) -> Set<Int> { waiting.union(value) }
}

// The greatest common divisor of those labels.
data Divisor {}

Divisor is Algebra {
  Label = Int
  Value = Int
  Waiting = Int

  fn evaluate(self, label: Int, children: [Int]) -> Int {
    var common = label
    for child in children { common = common.gcd(child) }
    common
  }

  fn partial(self, label: Int, before: [Int], after: [Int]) -> Int {
    @evaluate(@evaluate(label, before), after)
  }

  fn compose(self, outer: Int, inner: Int) -> Int { outer.gcd(inner) }

  fn apply(self, waiting: Int, value: Int) -> Int { waiting.gcd(value) }
}

// All of them, in order.
data Sorted {}

Sorted is Algebra {
  Label = Int
  Value = List<Int>
  Waiting = List<Int>

  fn evaluate(self, label: Int, children: [List<Int>]) -> List<Int> {
    var labels: List<Int> = [label]
    for child in children { labels.extend(child) }
    labels.sorted()
  }

  fn partial(self, label: Int, before: [List<Int>], after: [List<Int>]) -> List<Int> {
    @evaluate(label, before + after)
  }

  fn compose(self, outer: List<Int>, inner: List<Int>) -> List<Int> { (outer + inner).sorted() }

  fn apply(self, waiting: List<Int>, value: List<Int>) -> List<Int> { (waiting + value).sorted() }
}

// The wrapping sum of their weights.
data Weight { weigh: fn(Int) -> u64 }

Weight is Algebra {
  Label = Int
  Value = u64
  Waiting = u64

  fn evaluate(self, label: Int, children: [u64]) -> u64 {
    var total = @weigh(label)
    for child in children { total +%= child }
    total
  }

  fn partial(self, label: Int, before: [u64], after: [u64]) -> u64 {
    var total = @evaluate(label, before)
    for child in after { total +%= child }
    total
  }

  fn compose(self, outer: u64, inner: u64) -> u64 { outer +% inner }

  fn apply(self, waiting: u64, value: u64) -> u64 { waiting +% value }
}

fn ten_times(label: Int) -> u64 { u64.wrap(label) *% 10 }

// The root is the last node.
fn star(root: Int, leaves: [Int]) -> Tree<Int> {
  var tree = Tree<Int>.new(), children = List<Size>()
  for leaf in leaves { children.push(tree.add(leaf)) }
  _ = tree.add(root, children)
  tree
}

fn gathers_members() -> Bool {
  (tree, both) = (star(1, [2, 1]), Set.of([1, 2]))
  plan = Plan.new(tree.shape)
  live = LiveTree.new(Members {}, plan, tree.labels, id: 1)
  fold(Members {}, tree)[2] == both and live.value(2) == both
}

fn follows_a_divisor() -> Bool {
  tree = star(12, [18])
  plan = Plan.new(tree.shape)
  var live = LiveTree.new(Divisor {}, plan, tree.labels, id: 1)
  at_first = live.value(1)
  live.update([(0, 8)])
  at_first == 6 and live.value(1) == 4
}

fn main() -> u8 {
  checks = [
    fold(Total {}, star(1, [2]))[1] == Integer.from_int(3),
    gathers_members(),
    follows_a_divisor(),
    fold(Sorted {}, star(2, [3, 1]))[2] == [1, 2, 3],
    fold(Weight { weigh: ten_times }, star(1, [2]))[1] == 30,
  ]
  if checks.has(false) { 1 } else { 0 }
}
