# treefold
Evaluates even a long, thin tree in logarithmically many rounds of independent jobs.

Going level by level, a spine of a million nodes takes a million steps however many workers you
have. This package plans a *tree contraction* instead. Each round finishes the leaves, and joins
pairs of nodes that each await just one value by composing their operations. A reverse sweep then
gives the skipped nodes their values. That spine takes about 40 rounds.

Add it with `stet add PATH/TO/THIS/FOLDER you/treefold`.

```stet
import you/treefold { Tree }
import you/treefold/arithmetic { Arithmetic, Operation }

fn main() {
  // 10 - 2 * (3 + 4). Add each node after its children.
  var tree = Tree<Operation>.new()
  sum = tree.add(:add(0), [tree.add(:add(3)), tree.add(:add(4))])
  root = tree.add(:subtract, [tree.add(:add(10)), tree.add(:multiply(2), [sum])])

  values = treefold.fold(Arithmetic {}, tree)
  Console.print("{values[sum]} and {values[root]}")  // 7 and -4
}
```

A node may have any number of children, and there may be several roots. If your nodes come in
another order, `Tree.from_parents(labels, parents)` returns the tree and each row's node.
demo/main.stet is a whole program that uses all that's below.

## Running the jobs yourself
`fold` runs each round on all cores. To choose how they run, replace its line above with these:

```stet
plan = treefold.Plan.new(tree.shape)
var run = treefold.Run.new(Arithmetic {}, plan, tree.labels)
while not run.is_done() {
  // `work` only reads the run, so these calls can be made in any order, on any threads.
  outcomes = List.filled_by(run.jobs().size, index => run.work(index))
  run.end_round(outcomes)
}
values = run.into_values()
```

- `end_round` takes the outcomes in any order. It fails, and changes nothing, if one is missing or
  is from another round. It can't tell two runs of the same plan apart, so don't mix their outcomes.
- `run.run_round()` does one round on all cores.
- `run.value(node)` is none until that node is finished. If you only want the root, stop when it has
  a value, and skip the sweep.
- A plan depends only on the shape, so you can run it again with other labels. `plan.rounds` is
  plain data (job.stet), for workers that keep the values themselves.

## Operations
| Module | Labels | Values |
|-|-|-|
| `arithmetic` | `:add(n)` is n plus the children, `:multiply(n)` is n times them, and `:subtract` is the first minus the others | `big.Integer` |
| `max_plus` | `:plus(n)` is n plus the children, and `:max` is the greatest | `:finite(i128)` or `:minus_infinity` |

For your own, give a type a line for `Algebra`, as the demo's `Markup` does. It names a `Label`, a
`Value` and a `Waiting`, which is a function of one value kept as data, and has four functions:

| Function | Returns |
|-|-|
| `evaluate(label, children)` | A node's value, as in an ordinary fold |
| `partial(label, before, after)` | What a node will do with its one missing child |
| `compose(outer, inner)` | The operation that does `inner` and then `outer` |
| `apply(waiting, value)` | An operation's result |

Leave out the trait's other members, which are how the supplied operations run faster. These four
have to obey two laws, which nothing checks for you. Nothing has to be commutative.

    apply(partial(label, before, after), x) == evaluate(label, before + [x] + after)
    apply(compose(outer, inner), x) == apply(outer, apply(inner, x))

## What it costs
A tree of n nodes takes at most 2n jobs, and planning is linear. `from_parents`, `Plan.new` and
`end_round` use all cores too, and `end_round` is fastest if the outcomes are in the jobs' order.
One job folds all of a node's children, so split a very wide node if you want it shared out.

A shape takes 16 bytes a node. A plan has a copy of it, and 25 bytes for each job.

Rounds pay when the operations are costly. With ones as cheap as `max_plus`, they about keep up with
a plain loop. On four cores, a thin tree of ten million nodes took 0.11 s to plan and 0.09 s to run,
in 45 rounds and 1.1 GB, where the plain loop took 0.08 s. test/large_tree.stet measures that, and
bench/ times other shapes and sizes.

## What's proved
- **The supplied operations' four functions** obey both laws whenever their calls return.
  Arithmetic's sums, differences and products are exact, and so are the sum and the maximum of a
  `max_plus` node's children. A run calls faster versions of them, and that those give the same
  values is only tested.
- **The check on a round's outcomes** refuses just those that don't match the round's jobs. The
  shortcut for outcomes that come in order is only tested.

## What's only tested
The first four were proved before the package was tuned. They're still written as claims, marked
`tested`, and have yet to be proved of the new code.
- **The values.** If your operations obey the laws, every node gets the value of the ordinary
  bottom-up fold, with children in order. The tests compare runs with a plain fold on every forest
  of up to eight nodes, and on generated and large ones. The scripts in test/ do so on real threads.
- **Independence.** Each job needs only what earlier rounds have made, and no job reads or changes a
  node that another job in its round changes.
- **The rounds.** There are at most 5 for each binary digit of the node count, counting the sweep,
  and after the last one every node has a value. The tests compare them, job for job, with those of
  a plain planner.
- **Refusals.** A Shape is always a forest. `add` refuses just the children that are unknown, taken
  or repeated. Neither it nor `end_round` changes anything when it refuses.
- `from_parents`, which is compared with a plain version, the limit of 2n jobs, the root being
  finished before the sweep, and which case a refusal reports.

A shape of over four billion nodes switches to wider numbers. Those are tested by themselves, but no
tree that large is. That a `max_plus` sum fits an i128 is checked at run time, though no tree that
fits in memory has enough nodes to overflow it. Node numbers, job indexes and the number of labels
are checked at run time too, and a wrong one panics, except as `add` and `from_parents` refuse it.
