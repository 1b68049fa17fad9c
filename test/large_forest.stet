// Builds a large forest from shuffled rows, and folds it on real threads in both ways. It has bushy
// parts, whose rounds are scattered, and long chains, whose jobs are done in place. Bad tables and
// rounds of that size have to be refused.

import parallel
import random
import treefold { Algebra, Plan, Run, Tree }
import treefold/arithmetic { Arithmetic }
import treefold/max_plus { MaxPlus }
import /support/plain { plain_fold }
import /support/programs { shuffled_parents }

const size = 600_000

// Each node hangs below a random earlier one, or else below the one just before it.
fn forest_table(chain_percent: Int, edit rng: random.Rng) -> List<Size?> {
  shuffled_parents(size, 3, edit rng, (at, edit dice) => {
    if dice.below(100) < chain_percent { at - 1 } else { dice.below(at) }
  })
}

fn has_the_rows(tree: Tree<Int>, nodes: [Size], parents: [Size?]) -> Bool {
  for row, node in nodes {
    if tree.labels[node] != row { return false }
    if tree.shape.parent(node) != parents[row].map(parent => nodes[parent]) { return false }
    children = tree.shape.children(node)
    if not children.all(child => child < node and tree.shape.parent(child) == node) { return false }
    if not children.map(child => tree.labels[child]).is_sorted() { return false }
  }

  true
}

// Does one job twice, in place of the one in the middle of the round.
fn refuses_a_gap<A: Algebra>(edit run: Run<A>) -> Bool {
  count = run.jobs().size
  if count == 1 { return true }

  outcomes =
    parallel.filled_by(count, index => run.work(if index == count / 2 { 0 } else { index }))
  run.end_round(outcomes) catch why { return why == :missing(count / 2) }
  false
}

// Has the other run, which is in the same round, do the job in the middle.
fn refuses_another_run<A: Algebra>(edit run: Run<A>, other: Run<A>) -> Bool {
  count = run.jobs().size
  var outcomes = parallel.filled_by(count, index => run.work(index))
  outcomes[count / 2] = other.work(count / 2)
  run.end_round(outcomes) catch why { return why == :from_another_run }
  false
}

// Hangs a row's root below that row.
fn refuses_a_cycle(take parents: List<Size?>, row: Size) -> Bool {
  var root = row
  while parents[root] is some(parent) { root = parent }
  parents[root] = row
  _ = Tree<Int>.from_parents(List.filled(size, 0), parents) catch why { return why is :cycle(_) }
  false
}

fn runs_match_plain_fold<A: Algebra + Copy>(
  algebra: A,
  plan: Plan,
  labels: [A.Label],
  are_same: fn([A.Value], [A.Value]) -> Bool,
) -> Bool {
  expected = plain_fold(algebra, plan.shape, labels)
  var own = Run.new(algebra, plan, labels, id: 1), callers = Run.new(algebra, plan, labels, id: 2)
  while not own.is_done() {
    if not refuses_a_gap(edit callers) or not refuses_another_run(edit callers, own) {
      return false
    }

    own.run_round()

    var outcomes = parallel.filled_by(callers.jobs().size, index => callers.work(index))
    if callers.round % 3 == 1 { outcomes.reverse() }
    callers.end_round(outcomes)
  }

  are_same(own.into_values(), expected) and are_same(callers.into_values(), expected)
}

fn main() -> u8 {
  var rng = random.new(1)
  for chain_percent in [0, 90] {
    parents = forest_table(chain_percent, edit rng)
    (tree, nodes) = Tree<Int>.from_parents(List.filled_by(size, row => row), parents)
    plan = Plan.new(tree.shape)
    scores =
      List.filled_by(size, _ => [max_plus.Operation.plus(rng.below(99) - 49), :max][rng.below(2)])
    sums = List.filled_by(size, node => {
      if tree.shape.children(node).size == 1 and rng.below(4) == 0 {
        return arithmetic.Operation.multiply(1 - rng.below(1 << 20))
      }

      if rng.below(2) == 0 { :add(rng.below(Int.max_value())) } else { :subtract }
    })

    if not has_the_rows(tree, nodes, parents)
        or not refuses_a_cycle(parents, size / 2)
        or not runs_match_plain_fold(MaxPlus {}, plan, scores, (a, b) => a == b)
        or not runs_match_plain_fold(Arithmetic {}, plan, sums, (a, b) => a == b) {
      Log.line("something differs, with {chain_percent}% of the nodes in chains")
      return 1
    }
  }

  0
}
