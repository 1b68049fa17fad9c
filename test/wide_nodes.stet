// Times very wide nodes of the supplied arithmetic, on real threads. It fails if one has the wrong
// value, or takes much longer than the same numbers do along a spine.

import big { Integer }
import treefold { LiveTree, Plan, Run, Tree }
import treefold/arithmetic { Arithmetic, Operation }

// The root is the last node. A spine's other values could fill the memory, so this skips the sweep.
fn run_to_root(tree: Tree<Operation>) -> (Integer, Duration) {
  started = Clock.monotonic()
  plan = Plan.new(tree.shape)
  var run = Run.new(Arithmetic {}, plan, tree.labels, id: 1)
  loop {
    if run.value(tree.shape.size() - 1) is some(root) { return (root, Clock.monotonic() - started) }
    run.run_round()
  }
}

fn keep_live(tree: Tree<Operation>) -> (Integer, Duration) {
  started = Clock.monotonic()
  plan = Plan.new(tree.shape)
  live = LiveTree.new(Arithmetic {}, plan, tree.labels, id: 1)
  (live.value(live.size() - 1), Clock.monotonic() - started)
}

// Puts the children under one node, and also along a spine. Returns their value, unless the two
// differ or the wide node is slow.
fn compare(title: Str, forest: Tree<Operation>, label: Operation, children: [Size]) -> Integer? {
  var wide = copy forest, spine = copy forest, top = children[0]
  _ = wide.add(label, children) catch e { panic("{e}") }
  for child in children[1..] {
    top = spine.add(label, [top, child]) catch e { panic("{e}") }
  }

  (along, across) = ([run_to_root(spine), keep_live(spine)], [run_to_root(wide), keep_live(wide)])
  Console.print("{title}: {across.map(way => way.1)}, and as a spine {along.map(way => way.1)}")
  for way in 0..2 {
    // The slack is for a busy machine.
    if across[way].0 != along[0].0 or across[way].1 > along[way].1 * 4 + 1s { return none }
  }

  along[0].0
}

fn add_leaves(edit tree: Tree<Operation>, count: Size, number: Int) -> List<Size> {
  var leaves = List<Size>()
  for _ in 0..count { leaves.push(tree.add(:add(number))) }
  leaves
}

// Makes 2 to the power of 60 times `count`, as a balanced product.
fn add_power(edit tree: Tree<Operation>, count: Size) -> Size {
  decreases count

  if count <= 1 { return tree.add(:add(1 << 60)) }

  halves = [add_power(edit tree, count / 2), add_power(edit tree, count - count / 2)]
  tree.add(:multiply(1), halves)
}

// The parent of a long enough chain is joined to it before its value is known.
fn add_chain(edit tree: Tree<Operation>, length: Size, number: Int) -> Size {
  var top = tree.add(:add(number))
  for _ in 1..length { top = tree.add(:add(0), [top]) }
  top
}

fn leaves_remainder(number: Integer?, remainder: Int) -> Bool {
  number?.div_rem_floor(Integer.from_int(1_000_003))?.remainder == Integer.from_int(remainder)
}

fn multiplies_a_million() -> Bool {
  var tree = Tree<Operation>.new()
  zero = add_chain(edit tree, 4, 0)
  factors = add_leaves(edit tree, 1_000_000, 1_000_000_007)
  compare("a late zero and a million factors", tree, :multiply(1), [zero] + factors)?.sign() == 0
    and leaves_remainder(compare("a million factors", tree, :multiply(1), factors), 423_485)
}

fn adds_a_million() -> Bool {
  var tree = Tree<Operation>.new()
  huge = [add_power(edit tree, 50_000), add_power(edit tree, 50_000)]
  terms = huge + add_leaves(edit tree, 1_000_000, 1)
  leaves_remainder(compare("two huge terms and a million ones", tree, :add(0), terms), 656_249)
    and compare("the same, subtracted", tree, :subtract, terms)?.to_int() == -1_000_000
}

// Where some children stand among the others.
type Place = first | middle | last | scattered

fn placed(nodes: [Size], place: Place, others: [Size]) -> List<Size> {
  var all = copy others
  for at, node in nodes {
    all.insert(
      match place {
        :first => 0
        :middle => all.size / 2
        :last => all.size
        :scattered => all.size * (at + 1) / (nodes.size + 1)
      },
      node,
    )
  }

  all
}

// Tries each operation with its huge children in each place. It does so again with a late child at
// either end, for which a job has to work out the node's `partial`.
fn keeps_up_in_any_order() -> Bool {
  var tree = Tree<Operation>.new(), keeps_up = true
  huge = [add_power(edit tree, 40_000), add_power(edit tree, 10_000), add_power(edit tree, 1000)]
  small = add_leaves(edit tree, 100_000, 3) + add_leaves(edit tree, 100_000, -1)
  late = add_chain(edit tree, 1 << 17, 5)
  for label in [Operation.add(0), :subtract, :multiply(1)] {
    for place in Place.all {
      others = placed(huge, place, small)
      for at, children in [copy others, [late] + others, others + [late]] {
        title = "{label}, huge {place}, late {["none", "first", "last"][at]}"
        if compare(title, tree, label, children) is none { keeps_up = false }
      }
    }
  }

  keeps_up
}

fn main() -> u8 {
  if adds_a_million() and multiplies_a_million() and keeps_up_in_any_order() { 0 } else { 1 }
}
