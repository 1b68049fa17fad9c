# treefold
This Stet package works out a value for every node of a tree, from the node's label and its
children's values. It does that in a few rounds of independent jobs, even if the tree is long and
thin. It can also keep the values up to date as labels change.

Going level by level, a spine of a million nodes takes a million steps however many workers you
have. Here it takes about 40 rounds. Each round finishes the leaves, and *joins* pairs of nodes that
each await just one value by composing their operations. A reverse *sweep* then gives the skipped
nodes their values.

Rounds pay when your operations are costly and you have cores to share them among, or when you
change a few labels of a large tree again and again. To fold a tree once with operations as cheap as
adding, a plain loop is quicker. [DETAILS.md](DETAILS.md) has the times and the memory.

## Folding a tree
Make a project with `stet new . tool empty`, and add the package with
`stet add PATH/TO/THIS/FOLDER you/treefold`. Each example is a whole src/main.stet for `stet run`,
and is followed by what it prints.

```stet
import you/treefold { Tree }
import you/treefold/arithmetic { Arithmetic, Operation }

fn main() {
  // This is 10 - 2 * (3 + 4). Add each node after its children.
  var tree = Tree<Operation>.new()
  sum = tree.add(:add(0), [tree.add(:add(3)), tree.add(:add(4))])
  root = tree.add(:subtract, [tree.add(:add(10)), tree.add(:multiply(2), [sum])])

  values = treefold.fold(Arithmetic {}, tree)  // This uses all cores.
  Console.print("{values[sum]} and {values[root]}")
}
```
```text
7 and -4
```

A node may have any number of children, and there may be several roots. If your nodes come in
another order, `Tree.from_parents(labels, parents)` returns the tree and each row's node.

Two sets of operations are supplied.
- In `arithmetic`, `:add(n)` is n plus the children, `:multiply(n)` is n times them, and `:subtract`
  is the first minus the others. A value is a `big.Integer`, of any size.
- In `max_plus`, `:plus(n)` is n plus the children, and `:max` is the greatest. A value is
  `:finite(i128)` or `:minus_infinity`.

## Running the jobs yourself
A `Plan` holds the rounds for a shape, and serves for any labels. A `Run` hands you their jobs.

```stet
import parallel
import you/treefold { Plan, Run, Tree }
import you/treefold/max_plus { MaxPlus, Operation }

fn main() {
  var tree = Tree<Operation>.new(), top = tree.add(:plus(1))
  for _ in 1..1000 { top = tree.add(:plus(1), [top]) }

  plan = Plan.new(tree.shape)
  var run = Run.new(MaxPlus {}, plan, tree.labels, id: 1)  // Give the next run 2.
  while not run.is_done() {
    // `work` only reads the run, so these calls can be made in any order, on any threads.
    outcomes = parallel.filled_by(run.jobs().size, index => run.work(index))
    run.end_round(outcomes)  // Or leave both lines to `run.run_round()`.
  }

  Console.print("{run.into_values()[top]} in {plan.rounds.size} rounds")
}
```
```text
1000 in 19 rounds
```

- `end_round` takes the outcomes in any order. It refuses the whole list if one is
  `:from_another_run` or `:from_another_round`, and the first of those gives the reason. Otherwise
  it refuses the list if a job's outcome is `:missing`.
- **Give each run and each live tree its own id,** which is any `Int`, even if they're for different
  trees. Two with the same id may take each other's outcomes, and give wrong values with no error.
- `run.value(node)` is none until that node is finished. Roots are finished before the sweep, so you
  can stop there if you want nothing else.
- `plan.rounds` is plain data (job.stet), for workers that keep the values themselves.

## Changing labels
A *live tree* redoes only the jobs that a change of labels touches. Its shape never changes.

```stet
import you/treefold { LiveTree, Plan, Tree }
import you/treefold/arithmetic { Arithmetic, Operation }

fn main() {
  var tree = Tree<Operation>.new()
  leaf = tree.add(:add(1))
  root = tree.add(:add(0), [leaf, tree.add(:add(2))])
  plan = Plan.new(tree.shape)
  var live = LiveTree.new(Arithmetic {}, plan, tree.labels, id: 1)
  saved = live.copy_with_id(2)

  live.update([(leaf, :add(10))])  // This does all of the update's rounds.
  Console.print("updated: {live.values()}")

  live.start_update([(leaf, :add(100))])  // This leaves them to you.
  live.run_round()
  live.call_off()
  Console.print("called off: {live.value(root)}")

  live = saved.copy_with_id(3)  // Take a new id each time that you go back.
  Console.print("undone: {live.value(root)}")
}
```
```text
updated: [10, 2, 12]
called off: 12
undone: 3
```

- **Reading many nodes one by one above a very wide node is slow, so use `values` there.** On
  740,001 nodes, calling `value` for each took 171 s, and `values` took 24 ms.
- Any number of threads can call `label`, `value` and `values`. Until an update's last round ends,
  they give what they did before it. If it lists a node twice, the later label wins.
- While `is_updating()`, you can use `jobs`, `work` and `end_round` as in a run, though an outcome's
  type is `LiveOutcome`. Otherwise there are no jobs, and `call_off` fails with `NotUpdating`.
- An update is refused with `:under_way` if another isn't over, or else with `:unknown(node)` for
  the first listed node that doesn't exist.
- An outcome of an earlier update, even one that was called off, is `:from_another_round`.
- `copy_with_id` changes only the id. The copy has any update that's under way, but needs outcomes
  of its own. **A plain copy, by `copy live` or by assigning it, keeps the id.** If you go back to
  one, it may take a late outcome of an update that you've left.

## Your own operations
Give a type a line for `Algebra`, as `Markup` does in demo/main.stet. It names a `Label`, a `Value`
and a `Waiting`, which is a function of one value kept as data. Write these four functions, and
leave out the trait's other members, which are only there for speed.
- `evaluate(label, children)` returns a node's value, as in an ordinary fold.
- `partial(label, before, after)` returns what a node will do with its one missing child.
- `compose(outer, inner)` returns the operation that does `inner` and then `outer`.
- `apply(waiting, value)` returns an operation's result.

They have to obey two laws, which nothing checks for you. Nothing has to be commutative.

    apply(partial(label, before, after), x) == evaluate(label, before + [x] + after)
    apply(compose(outer, inner), x) == apply(outer, apply(inner, x))

Adding floats breaks the laws, since it rounds. A `compose` that overflows can make a run panic,
even if every node's value would fit.

## What's proved
These are proved of the code that you call, with its fast paths, for trees of any size. They cover
the calls that return, and [DETAILS.md](DETAILS.md#where-the-proofs-stop) says where else they stop.
- **The values are right.** If your operations obey the laws, `fold` and a run give every node the
  value of the ordinary bottom-up fold, with children in order. A live tree gives that fold of the
  labels that you read, after any series of updates, whether finished, refused, called off or under
  way. That holds for each value that you read early too, and whether you call `run_round` or hand
  `end_round` its own outcomes in any order.
- **The supplied operations obey the laws,** and their results are exact.
- **A round's jobs are independent.** Each needs only what earlier rounds have made, and none reads
  or changes a node that another one changes.
- **There are few rounds.** A plan or an update has at most 5 for each binary digit of the node
  count, and none is empty. A plan of n nodes has at most 2n jobs, and finishes every node, with the
  roots before the sweep. An update has at most n jobs, and for each node that it changes, at most 5
  for each binary digit. Only an empty update has no rounds.
- **A tree is well formed.** `add` refuses just the children that are unknown, taken or repeated,
  and gives a true reason. `from_parents` refuses just the tables that aren't a forest. Otherwise
  each row gets a node of its own, with its label, and with its children in the order of their rows.
- **Refusals are exact.** Rounds, updates and calling off are refused just as described above, and a
  refused call changes nothing. An outcome from an earlier round or another id never gets in.
- **An update is all or nothing.** Its labels all appear when its last round ends. If you call it
  off, each node has its label from before, and from then on only that or one that you give it.
- **A copy from `copy_with_id` differs only in its id.**
- **With no update under way,** `run_round()` and `end_round([])` change nothing, and never panic.
  If your labels or operations can't be copied, it's only tested that `run_round()` doesn't panic.

## What's only tested
- It's only tested that other calls never panic or hang. The tests run every forest of up to eight
  nodes, and generated and large ones, against a plain fold and a plain planner. The scripts in
  test/ do large trees on real threads.
- All that's said of time, of memory and of how often your operations are called is only tested or
  measured. So is that an update has the same jobs after calling another off as it would have had.
- Tests check which fault `add` or `end_round` names if it could name several, which fault
  `from_parents` names, and which number it gives each row.
- Your program can be released with no proof of yours, whatever your types are and whatever your
  operations call. That's only tested, but no kind of operations is known for which it fails.

If you want to change the package itself, start with [AGENTS.md](AGENTS.md).
