# treefold
Evaluates even a long, thin tree in logarithmically many rounds of independent jobs.

Going level by level, a spine of a million nodes takes a million steps however many workers you
have. This package plans a *tree contraction* instead. Each round finishes the leaves, and joins
pairs of nodes that each await just one value by composing their operations. A reverse sweep then
gives the skipped nodes their values. That spine takes about 40 rounds.

Add it with `stet add PATH/TO/THIS/FOLDER you/treefold`.

```stet
import you/treefold { Tree }
import you/treefold/arithmetic { Arithmetic, Operation }

fn main() {
  // 10 - 2 * (3 + 4). Add each node after its children.
  var tree = Tree<Operation>.new()
  sum = tree.add(:add(0), [tree.add(:add(3)), tree.add(:add(4))])
  root = tree.add(:subtract, [tree.add(:add(10)), tree.add(:multiply(2), [sum])])

  values = treefold.fold(Arithmetic {}, tree)
  Console.print("{values[sum]} and {values[root]}")  // 7 and -4
}
```

A node may have any number of children, and there may be several roots. If your nodes come in
another order, `Tree.from_parents(labels, parents)` returns the tree and each row's node.
demo/main.stet is a whole program that uses all that's below.

## Running the jobs yourself
`fold` runs each round on all cores. To choose how they run, replace its line above with these:

```stet
plan = treefold.Plan.new(tree.shape)
var run = treefold.Run.new(Arithmetic {}, plan, tree.labels)
while not run.is_done() {
  // `work` only reads the run, so these calls can be made in any order, on any threads.
  outcomes = List.filled_by(run.jobs().size, index => run.work(index))
  run.end_round(outcomes)
}
values = run.into_values()
```

- `end_round` takes the outcomes in any order. It fails, and changes nothing, if one is missing or
  is from another round. It can't tell two runs of the same plan apart, so don't mix their outcomes.
- `run.run_round()` does one round on all cores.
- `run.value(node)` is none until that node is finished. If you only want the root, stop when it has
  a value, and skip the sweep.
- A plan depends only on the shape, so you can run it again with other labels. `plan.rounds` is
  plain data (job.stet), for workers that keep the values themselves.

## Operations
| Module | Labels | Values |
|-|-|-|
| `arithmetic` | `:add(n)` is n plus the children, `:multiply(n)` is n times them, and `:subtract` is the first minus the others | `big.Integer` |
| `max_plus` | `:plus(n)` is n plus the children, and `:max` is the greatest | `:finite(i128)` or `:minus_infinity` |

For your own, give a type a line for `Algebra`, as the demo's `Markup` does. It names a `Label`, a
`Value` and a `Waiting`, which is a function of one value kept as data, and has four functions:

| Function | Returns |
|-|-|
| `evaluate(label, children)` | A node's value, as in an ordinary fold |
| `partial(label, before, after)` | What a node will do with its one missing child |
| `compose(outer, inner)` | The operation that does `inner` and then `outer` |
| `apply(waiting, value)` | An operation's result |

They have to obey two laws, which nothing checks for you. Nothing has to be commutative.

    apply(partial(label, before, after), x) == evaluate(label, before + [x] + after)
    apply(compose(outer, inner), x) == apply(outer, apply(inner, x))

## What it costs
A tree of n nodes takes at most 2n jobs, and planning is linear, on one thread. One job folds all of
a node's children, so split a very wide node if you want it shared out.

Rounds pay when the operations are costly. With ones as cheap as `max_plus`, a plain loop is much
faster. On four cores, a thin tree of ten million nodes took 0.6 s to plan and 0.8 s to run, in 45
rounds and under 2 GB, where the plain loop took 0.1 s. test/large_tree.stet measures that.

## What's proved
- **The values.** If your operations obey the laws, `fold` gives every node the value of the
  ordinary bottom-up fold, with children in order. So does a run that's given its own outcomes.
  This is about calls that return, and supposes that `apply` returns where a law's right side does.
- **Independence.** Each job needs only what earlier rounds have made, and no job reads or changes a
  node that another job in its round changes.
- **The rounds.** There are at most 5 for each binary digit of the node count, counting the sweep,
  and after the last one every node has a value.
- **The supplied operations** obey both laws whenever their calls return. Arithmetic's sums,
  differences and products are exact, and so are the sum and the maximum of a `max_plus` node's
  children. That their calls do return, as the proof of the values supposes, is only tested.
- **Refusals.** A Shape is always a forest. `add` refuses just the children that are unknown, taken
  or repeated, and `end_round` just the outcomes that don't match the round's jobs. Neither changes
  anything when it refuses.

`from_parents`, the limit of 2n jobs, the root being finished before the sweep, and which case a
refusal reports are only tested. The tests also compare runs with a plain fold on every forest of up
to eight nodes, and on generated and large ones. That a `max_plus` sum fits an i128 is checked at run
time, though no tree that fits in memory has enough nodes to overflow it. Node numbers, job indexes
and the number of labels are checked at run time too, and a wrong one panics, except as `add` and
`from_parents` refuse it.
