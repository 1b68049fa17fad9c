# Costs, and where the proofs stop
This page goes on from [README.md](README.md). Its times are for four cores.

## What a run costs
Planning takes time in proportion to the tree. A shape takes 16 bytes a node. A plan has a copy of
it, and 25 bytes for each job. `from_parents`, `Plan.new` and `end_round` use all cores, and
`end_round` is fastest if the outcomes are in the jobs' order.

With `max_plus`, a thin tree of ten million nodes took 0.11 s to plan and 0.09 s to run, in 45
rounds and 1.1 GB, where a plain loop took 0.08 s. test/large_tree.stet measures that, and bench/
times other shapes and sizes.

One job folds all of a node's children, so split a very wide node if you want it shared out.
`arithmetic` doesn't need that. There a wide node takes about as long as the same numbers along a
spine, in any order: a product of a million leaves took 0.25 s either way. test/wide_nodes.stet
times that.

How `fold` and `run_round` share a round among the cores depends on the operations.
- **Your own** are taken to be costly, so a round of any size is shared out by jobs. That takes the
  same time as running them yourself with `parallel.filled_by`, wherever the costly nodes lie, and
  it too holds all of a round's outcomes at once. A star of 66,000 leaves, with 1,000 in a row that
  take 1.4 ms each, took 0.38 s either way. bench/costly.stet times that.
- **`arithmetic` and `max_plus`** are taken to be cheap, so a round of 65,536 jobs or more is shared
  out in blocks of 16,384 nodes, which is faster for them. As few as four blocks may run at once. If
  you have many cores, or huge numbers at nodes that are close together, run the jobs yourself.

## What a live tree costs
The times are for a million nodes, and test/live_tree.stet measures most of them.
- **Making one** takes time in proportion to the tree. Its jobs are shared out as your own are in a
  run, but one core links them up first. With `max_plus` that took 0.1 s, or about as long as a
  dozen runs.
- **Starting an update** calls none of your operations, and each of its jobs calls three at most. A
  job that reaches a wide node still works it out from all of its children. A thousand updates of
  one label, with the root read after each, took 7 ms in all. Changing every label at once took
  0.3 s, so for that, make a new live tree.
- **Calling off** calls none of your operations, and takes time in proportion to the update. A
  thousand updates of one label, each called off after a round, took 3 ms in all. Calling off a
  change of most of the labels took 0.12 s.
- **Reading** a root just copies its value. Any other node takes at most 5 calls for each binary
  digit of the node count, and each of those may read all of a wide node's children. `values` takes
  at most one call for each node, on one core, and took 20 ms.
- **A copy** takes time and memory in proportion to the tree. A live tree owns its labels, but only
  borrows its plan, so copies and other live trees can share that.
- **Memory** is the labels, and for each node about 65 bytes and room for one value and one waiting
  operation. In all, that's about 130 bytes a node with `max_plus`, and 185 with small numbers in
  `arithmetic`. Values and operations that own memory keep it, so a tree of `Markup` holds its text
  several times over. An update holds a copy of what it replaces, and frees that when it ends.
  Calling it off puts that back, and frees what the update had made.

## Where the proofs stop
- They assume Stet's own `std` and `big`, and that a parallel loop has a plain loop's result.
- They don't cover the values if you mix the outcomes of two runs, or two live trees, that have the
  same id. That includes going back to a plain copy of a live tree.
- `from_parents` is proved for the label types that demo/, test/ and bench/ use. For another type,
  your `stet prove` does it if a claim of yours relies on it.
- A shape of over four billion nodes switches to wider numbers. The proofs cover that, but the tests
  only force the switch on a small shape.

### With your own operations
- The proofs here are for the supplied operations, a sample type, and those in demo/, test/ and
  bench/. For your types, your `stet prove` proves that plans, runs and live trees stay well formed,
  and any other rule that a claim of yours relies on. That takes a few minutes the first time.
- Releasing a program has been tried with big integers, Sets, Maps, sorted lists, floats, a type
  that holds itself and stored functions.
- A claim of your own about a live tree may not be proved if a Label holds a function. The program
  is released without that claim, or with it as a `tested claim`.
- To prove that your operations obey the laws, import `is_lawful` from `you/treefold/algebra`, as
  test/importer_proving_laws.stet does.
- The proofs need the two sides of each law to be `identical`, which is stricter than `==`. So a Map
  or a Set has to be in the same order.
- The values are proved only if the ordinary fold wouldn't panic, and the `apply` in a law doesn't
  panic unless the law's right side does.
- If you replace one of the trait's faster members, your `stet prove` also has to prove that it
  agrees with your four functions.

### What's checked at run time
- A wrong node number, job index or number of labels panics, except where `add`, `from_parents` or
  an update refuses it. Asking a run for a round once it's done panics too.
- A `max_plus` sum has to fit an i128, though no tree that fits in memory can overflow it.
- For a large table, `from_parents` finds an order for the rows on all cores. Each call checks that
  the order has children first, and otherwise starts again in the plain way. It's only tested that a
  good table never needs that.
