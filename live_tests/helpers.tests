// The live trees that these tests start from, and ways to drive and read one.

import parallel
import treefold { Algebra, LiveOutcome, LiveTree, Plan, Shape, Tree }
import treefold/arithmetic { Arithmetic, Operation }
import /reference { Spelling }
import /samples
import /support/plain { plain_fold }

const star_of_three = Plan.new(samples.large(:star, 3))

// Nodes 0 and 1 are leaves, and node 2 is their sum, so it reads "1 2 3".
pub fn one_plus_two(id: Int = 1) -> LiveTree<Arithmetic> {
  LiveTree.new(Arithmetic {}, star_of_three, [:add(1), :add(2), :add(0)], id)
}

// 10 - 2 * (3 + 4), and its nodes.
pub data Formula {
  tree: Tree<Operation>,
  plan: Plan,
  three: Size,
  four: Size,
  ten: Size,
  sum: Size,
  product: Size,
  root: Size,
}

pub fn Formula.new() -> Formula {
  var tree = Tree<Operation>.new()
  (three, four, ten) = (tree.add(:add(3)), tree.add(:add(4)), tree.add(:add(10)))
  sum = tree.add(:add(0), [three, four])
  product = tree.add(:multiply(2), [sum])
  root = tree.add(:subtract, [ten, product])
  Formula { plan: Plan.new(tree.shape), tree, three, four, ten, sum, product, root }
}

pub fn Formula.live(self, id: Int = 1) -> LiveTree<Arithmetic> {
  LiveTree.new(Arithmetic {}, @plan, @tree.labels, id)
}

pub fn Formula.sum_product_root(self, live: LiveTree<Arithmetic>) -> Text {
  integers(live, [@sum, @product, @root])
}

// The values of these nodes, with spaces between them.
pub fn integers(live: LiveTree<Arithmetic>, nodes: [Size] = [0, 1, 2]) -> Text {
  nodes.map(node => "{live.value(node)}").join(" ")
}

// Reads the tree in every way, and expects these labels and their plain fold.
pub fn check_reads(live: LiveTree<Spelling>, shape: Shape, labels: [Int]) {
  expected = plain_fold(Spelling {}, shape, labels)
  expect List.filled_by(live.size(), node => live.label(node)) == labels
  expect parallel.filled_by(live.size(), node => live.value(node)) == expected
  expect live.values() == expected
}

pub fn all_outcomes<A: Algebra>(live: LiveTree<A>) -> List<LiveOutcome<A>> {
  parallel.filled_by(live.jobs().size, index => live.work(index))
}

pub fn finish<A: Algebra>(edit live: LiveTree<A>) {
  while live.is_updating() { live.end_round(all_outcomes(live)) }
}
