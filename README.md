# treefold
Evaluates even a long, thin tree in logarithmically many rounds of independent jobs.

Going level by level, a spine of a million nodes takes a million steps however many workers you
have. This package plans a *tree contraction* instead. Each round finishes the leaves, and joins
pairs of nodes that each await just one value by composing their operations. A reverse sweep then
gives the skipped nodes their values. That spine takes about 40 rounds.

Add it with `stet add PATH/TO/THIS/FOLDER you/treefold`.

```stet
import you/treefold { Tree }
import you/treefold/arithmetic { Arithmetic, Operation }

fn main() {
  // 10 - 2 * (3 + 4). Add each node after its children.
  var tree = Tree<Operation>.new()
  sum = tree.add(:add(0), [tree.add(:add(3)), tree.add(:add(4))])
  root = tree.add(:subtract, [tree.add(:add(10)), tree.add(:multiply(2), [sum])])

  values = treefold.fold(Arithmetic {}, tree)
  Console.print("{values[sum]} and {values[root]}")  // 7 and -4
}
```

A node may have any number of children, and there may be several roots. If your nodes come in
another order, `Tree.from_parents(labels, parents)` returns the tree and each row's node.
demo/main.stet is a whole program that uses all that's below.

## Running the jobs yourself
`fold` runs each round on all cores. To choose how they run, replace its line above with these:

```stet
plan = treefold.Plan.new(tree.shape)
var run = treefold.Run.new(Arithmetic {}, plan, tree.labels, id: 1)  // Give the next run 2.
while not run.is_done() {
  // `work` only reads the run, so these calls can be made in any order, on any threads.
  outcomes = List.filled_by(run.jobs().size, index => run.work(index))
  run.end_round(outcomes)
}
values = run.into_values()
```

- `end_round` takes the outcomes in any order. It fails, and changes nothing, if one is
  `:from_another_run` or `:from_another_round`, or if a job's is `:missing`. The first bad outcome
  in the list gives the reason, and a missing job is named only if none is bad.
- The id is any `Int`. Give each run its own, as from a counter, even if they're for different
  trees. Runs with the same id aren't told apart: `end_round` takes the other's outcome if its job
  looks like one of its own, and the values can then be wrong with no error.
- `run.run_round()` does one round on all cores.
- `run.value(node)` is none until that node is finished. If you only want the root, stop when it has
  a value, and skip the sweep.
- A plan depends only on the shape, so you can run it again with other labels and another id.
  `plan.rounds` is plain data (job.stet), for workers that keep the values themselves.

## Changing labels
A *live tree* keeps its values up to date as its labels change, and redoes only the jobs that a
change touches. Its shape never changes. To try one, replace `fold`'s line above with these:

```stet
plan = treefold.Plan.new(tree.shape)
var live = treefold.LiveTree.new(Arithmetic {}, plan, tree.labels, id: 1)  // Give the next one 2.
live.update([(sum, :add(2))])  // The sum is now 2 + 3 + 4.
Console.print("{live.value(root)}")  // -8
values = live.values()
```

`update` does each round's jobs on all cores. To run them yourself, write this in its place:

```stet
live.start_update([(sum, :add(2))])
while live.is_updating() {
  outcomes = List.filled_by(live.jobs().size, index => live.work(index))
  live.end_round(outcomes)  // Or leave both lines to `live.run_round()`.
}
```

- It works with any operations, owns its labels, and borrows its plan, which others may share.
- `label(node)`, `value(node)` and `values()` only read it, so any number of threads can call them.
  Until an update's last round ends, they give what they did before it.
- If a node is listed twice, the later label wins. An empty update has no rounds.
- An update fails, and changes nothing, with `:under_way` if another isn't over, or else with
  `:unknown(node)` for the first node in the list that doesn't exist.
- With no update under way, `jobs()` is empty. `run_round()` and `end_round([])` then succeed, and
  change nothing.
- `end_round` and the id work as a run's do, but the outcomes have a type of their own,
  `LiveOutcome`. One from an earlier update is `:from_another_round`, even if no update is under
  way.

Until an update's last round has ended, you can call it off:

```stet
live.start_update([(sum, :add(100))])
live.run_round()
live.call_off()  // It's as if that update had never been started, and the next can start at once.
```

Updates that had finished stay. With none under way, `call_off` fails with `NotUpdating`, and
changes nothing. If a worker still hands back an outcome of that update, it's `:from_another_round`.

To undo updates that have finished, save a copy, and go back to it:

```stet
saved = live.copy_with_id(2)
live.update([(sum, :add(100))])
live = saved.copy_with_id(3)  // Take a new id each time, so that you can go back again.
```

The copy has the same labels and values, and any update that's under way, at the same round. The
original is unchanged. If their ids differ, each refuses the other's outcomes as
`:from_another_run`, so a job that was done before you copied has to be done again for the copy.

**A plain copy keeps the id,** whether you write `copy live` or just assign it. If you go back to
one, or reuse an id, it may take a late outcome of an update that you've left. The values can then
be wrong with no error.

## Operations
| Module | Labels | Values |
|-|-|-|
| `arithmetic` | `:add(n)` is n plus the children, `:multiply(n)` is n times them, and `:subtract` is the first minus the others | `big.Integer` |
| `max_plus` | `:plus(n)` is n plus the children, and `:max` is the greatest | `:finite(i128)` or `:minus_infinity` |

For your own, give a type a line for `Algebra`, as the demo's `Markup` does. It names a `Label`, a
`Value` and a `Waiting`, which is a function of one value kept as data, and has four functions:

| Function | Returns |
|-|-|
| `evaluate(label, children)` | A node's value, as in an ordinary fold |
| `partial(label, before, after)` | What a node will do with its one missing child |
| `compose(outer, inner)` | The operation that does `inner` and then `outer` |
| `apply(waiting, value)` | An operation's result |

Leave out the trait's other members, which are how the supplied operations run faster. These four
have to obey two laws, which nothing checks for you. Nothing has to be commutative.

    apply(partial(label, before, after), x) == evaluate(label, before + [x] + after)
    apply(compose(outer, inner), x) == apply(outer, apply(inner, x))

## What it costs
A tree of n nodes takes at most 2n jobs, and planning is linear. `from_parents`, `Plan.new` and
`end_round` use all cores too, and `end_round` is fastest if the outcomes are in the jobs' order.
One job folds all of a node's children, so split a very wide node if you want it shared out.
`arithmetic` doesn't need that. A wide node takes about as long as the same numbers along a spine,
in any order: a product of a million leaves took 0.25 s either way. test/wide_nodes.stet times that.
An update of a live tree that reaches a wide node still works it out from all of its children.

How `fold` and `run_round` share a round among the cores depends on the operations.
- **Your own** are taken to be costly, so a round of any size is shared out by jobs, with
  `parallel.filled_by`. That takes the same time as running them yourself as the demo does, wherever
  the costly nodes lie, and it too holds all of a round's outcomes at once. A star of 66,000 leaves,
  with 1,000 in a row that take 1.4 ms each, took 0.38 s on four cores either way. bench/costly.stet
  times that, and other sizes and shapes.
- **`arithmetic` and `max_plus`** are taken to be cheap, so a round of 65,536 jobs or more is shared
  out in blocks of 16,384 nodes, which is faster for them. As few as four blocks may run at once. If
  you have many cores, or huge numbers at nodes that are close together, run the jobs yourself.

A shape takes 16 bytes a node. A plan has a copy of it, and 25 bytes for each job.

Rounds pay when the operations are costly. With ones as cheap as `max_plus`, they about keep up with
a plain loop. On four cores, a thin tree of ten million nodes took 0.11 s to plan and 0.09 s to run,
in 45 rounds and 1.1 GB, where the plain loop took 0.08 s. test/large_tree.stet measures that, and
bench/ times other shapes and sizes.

### A live tree
- **Making one** takes time in proportion to the tree. Its jobs are shared out as your own are in a
  run, but one core links them up first. With `max_plus`, a million nodes took 0.1 s, or about as
  long as a dozen runs.
- **An update** has at most 5 rounds for each binary digit of the node count. It has at most that
  many jobs for each node that it changes, and at most n in all. Starting it calls none of your
  operations, and each job calls three at most. A job may still read all of a wide node's children.
  On an assembly line of a million nodes, 1,000 updates of one label, with the root read after each,
  took 7 ms in all. Changing every label at once took 0.3 s, so for that, make a new live tree.
- **Calling off** calls none of your operations, and takes time in proportion to the update.
  On a million nodes, 1,000 updates of one label, each called off after a round, took 3 ms in all.
  Calling off a change of most of the labels took 0.12 s.
- **A copy** takes time and memory in proportion to the tree, and shares the plan.
- **A root's value** is just copied. Any other takes at most 5 calls for each binary digit, and
  those too may read a wide node's children. `values` takes at most one call for each node, on one
  core, and took 20 ms there.
- **Memory** is the labels, and for each node about 65 bytes and room for one value and one waiting
  operation. In all, that's about 130 bytes a node with `max_plus`, and 185 with small numbers in
  `arithmetic`. Values and operations that own memory keep it, so a tree of `Markup` holds its text
  several times over. An update holds a copy of what it replaces, and frees that when it ends.
  Calling it off puts that back, and frees what the update had made.

test/live_tree.stet measures the times for making, small updates, calling off and `values`.

## What's proved
These are proved of the code that you call, with its fast paths, for trees of any size. If you write
your own operations, see also "With your own operations" below.
- **The values.** If your operations obey the laws, `fold` and `Run` give every node the value of
  the ordinary bottom-up fold, with children in order. That holds whether you call `run_round`, or
  hand `end_round` the run's own outcomes in any order, and for each value that you read early.
- **Independence.** Each job needs only what earlier rounds have made, and no job reads or changes a
  node that another job in its round changes.
- **The rounds.** There are at most 5 for each binary digit of the node count, counting the sweep.
  None is empty, and they have at most 2n jobs. Every root is finished before any node that a join
  skipped. A run has a node's value just when a round has finished it, and in the end has them all.
- **The supplied operations** obey the laws, so they always give the ordinary fold's values. Their
  sums, differences, products and maxima are exact, in the faster versions that a run calls too.
- **Building a tree.** A Shape is always a forest. `add` refuses just the children that are unknown,
  taken or repeated. It then gives a true reason, and changes nothing.
- **Ending a round.** `end_round` refuses just when an outcome is bad or a job has none, and then
  changes nothing. An outcome is bad if it's from a run with another id, or isn't for one of this
  round's jobs. One from an earlier round is always bad. The reason is that of the first bad
  outcome, or if there's none, a job that's missing.
- **Runs stay apart.** A run keeps the id that you gave it, and refuses any list that has an outcome
  made by a run with another id, whatever that run's plan, round or job.
- **A live tree's values.** If your operations obey the laws, `value` and `values` give the ordinary
  fold of the labels that `label` gives. That holds after any series of updates, finished, refused,
  called off or under way, whether you call `run_round` or hand `end_round` its own outcomes in any
  order. The labels stay as they were until the last round ends, and are then the listed ones, the
  later winning.
- **Calling off** is refused just when no update is under way. Otherwise none is under way after it,
  and every label is what it was before that update started. So is every value, if your operations
  obey the laws. Whatever you do next, each node has that label or one that you've given it since,
  and an outcome of the update that you called off is always refused.
- **An update's size.** It has at most 5 rounds for each binary digit of the node count, at most
  that many jobs for each node that it changes, and at most n jobs in all. No round is empty, and
  only an empty update has no rounds.
- **A live tree's refusals.** An update is refused just when another is under way or a node doesn't
  exist, for the reason given above. `end_round` follows a run's rules, and always refuses an
  outcome from an earlier round or update, or from a live tree with another id. A refused call
  changes nothing.
- **A copy** from `copy_with_id` has the id that you gave it, and is otherwise the same. If the ids
  differ, neither it nor the original ever takes the other's outcome, whatever you've asked of each
  since.
- **With no update under way,** `run_round()` and `end_round([])` succeed, never panic and change
  nothing. Any outcome is refused. If your labels or operations can't be copied, it's only tested
  that `run_round()` doesn't panic then.
- **`from_parents`** refuses just the tables that aren't a forest. Otherwise each row gets a node of
  its own, with its label, and with its children in the order of their rows.

### Where the proofs stop
- They cover the calls that return. That `fold`, a run, a live tree, `Plan.new` and `from_parents`
  never panic or hang is otherwise only tested.
- They assume Stet's own `std` and `big`, and that a parallel loop has a plain loop's result.
- They don't cover the values if you mix the outcomes of two runs, or two live trees, that have the
  same id. That includes going back to a plain copy of a live tree.
- `from_parents` is proved for the label types that demo/, test/ and bench/ use. For another
  type, your `stet prove` does it if a claim of yours relies on it.

### With your own operations
- The proofs here are for the supplied operations, a sample type, and those in demo/, test/ and
  bench/. For your types, your `stet prove` proves that plans, runs and live trees stay well formed,
  and any rule above that a claim of yours relies on. That takes a few minutes the first time.
- Your program can be released with no proof of yours, whatever your types are and whatever your
  operations call. That's only tested, but no kind of operations is known for which it fails.
- A claim of your own about a live tree may not be proved if a Label holds a function. The program
  is released without that claim, or with it as a `tested claim`.
- Nothing proves that your operations obey the laws. To do that yourself, import `is_lawful` from
  `you/treefold/algebra`, as test/importer_proving_laws.stet does.
- The proofs need the two sides of each law to be `identical`, which is stricter than `==`: a Map or
  a Set has to be in the same order. Adding floats doesn't obey the laws, since it rounds.
- The values are proved only if the ordinary fold wouldn't panic, and the `apply` in a law doesn't
  panic unless the law's right side does. A `compose` that overflows can still make a run panic,
  even if every node's value would fit.
- If you replace one of the trait's faster members, your `stet prove` also has to prove that it
  agrees with your four functions.

## What's checked at run time
- For a large table, `from_parents` finds an order for the rows on all cores. Each call checks that
  the order has children first, and otherwise starts again in the plain way.
- A `max_plus` sum has to fit an i128, though no tree that fits in memory can overflow it.
- A wrong node number, job index or number of labels panics, except as `add`, `from_parents` and an
  update refuse it.
- So does asking a run for a round once it's done.

## What's only tested
- Which fault `add` names if there are several, which job `end_round` names if several are missing,
  and which fault `from_parents` names.
- Which number each row gets from `from_parents`, and that the fast order never needs the plain way
  for a good table. Both are compared with the plain version.
- That the calls return. The tests run every forest of up to eight nodes, and generated and large
  ones, against a plain fold and a plain planner. The scripts in test/ fold large trees on real
  threads, and have large rounds and tables refused.
- That `fold` and a live tree keep up with running the jobs yourself. Run bench/costly.stet by hand
  when the sharing changes.
- That a wide node of `arithmetic` keeps up with a spine, in a run and in a new live tree.
- How many calls of your operations a live tree's reads and jobs make, that starting an update or
  calling it off makes none, and that small updates are quick, even if they're called off.
- That calling off frees the update's memory, and that the next update has the same rounds and jobs
  as it would have had.
- A shape of over four billion nodes switches to wider numbers. The proofs cover that, but the tests
  only force the switch on a small shape.
- That a program which imports the package can be released, and can rely on its claims, with
  operations of its own. Those that are tried use big integers, Sets, Maps, sorted lists, floats, a
  type that holds itself and stored functions. Run slow/importer.sh when a proof changes.
