# Reviews

## 2027-01-09, at 297d69e
I tried the package from programs that import it, and found two bugs, but no wrong value.

- **Against a plain fold:** over 300,000 random forests, most of them small and some of up to
  600,000 nodes, in 14 families and four numberings. Each went through runs (by `run_round`, by
  hand, shuffled and with repeats) and a live tree (updates of every size, calling off, late
  outcomes and reads in between). The operations were `arithmetic` and `max_plus` at the edges of a
  word, and a hash of my own whose labels and values are optional.
- **For time:** huge factors above a zero, very wide nodes, and updates of evenly spaced nodes.
- **As an importer:** `stet prove` and `stet release`, with operations of my own on various types.

### Bug 1: a program whose own values are big integers, Sets or Maps can't be released
Make a project with `stet new . tool empty`, add the package as `you/treefold`, and write:

```stet
import big { Integer }
import you/treefold { Algebra, Tree }

data Total {}

Total is Algebra {
  Label = Int
  Value = Integer
  Waiting = Integer

  fn evaluate(self, label: Int, children: [Integer]) -> Integer {
    var total = Integer.from_int(label)
    for child in children { total = total.add(child) }
    total
  }

  fn partial(self, label: Int, before: [Integer], after: [Integer]) -> Integer {
    @evaluate(label, before).add(@evaluate(0, after))
  }

  fn compose(self, outer: Integer, inner: Integer) -> Integer { outer.add(inner) }
  fn apply(self, waiting: Integer, value: Integer) -> Integer { waiting.add(value) }
}

fn main() {
  var tree = Tree<Int>.new()
  root = tree.add(1, [tree.add(2)])
  Console.print("{treefold.fold(Total {}, tree)[root]}")
}
```

**Right answer:** `stet release` builds it. SPEC.md asks for a package that other programs import
with their own operations. These are lawful, and the program has no claim of its own.

**What it did:** `stet run` prints 3, but `stet release` and `stet prove --thorough` fail on the
package's own claims, and no release is built:

    release: FAILED: 2 claims aren't proved (deps/you.treefold/known.stet:120, deps/you.treefold/worker.stet:73).

| `Value`, in a program like that one | Claims that weren't proved |
|-|-|
| `Map<Int, Int>`, counting the labels below each node | known.stet:120, worker.stet:73 |
| `data Node { tag: Int, kids: List<Node> }`, rebuilding the tree | The same |
| `Set<Int>`, the union of the labels below each node | Those, and worker.stet:24 |
| `ok(Integer) \| bad(Text)`, a sum that can go wrong | Those, and worker.stet:24 |
| `Set<Text>` or that `Node`, with a live tree too | memo.stet:71 as well |
| `List<Int>`, `u64?`, or `ok(Int) \| bad(Text)` | None: these pass |

### Bug 2: a product of many children takes minutes, even when it's 0
With `Arithmetic`, make a chain of four `:add(0)` nodes, and then a million leaves
`:add(1_000_000_007)`. Put one `:multiply(1)` node above the chain's top and the leaves, in that
order, and run it.

**Right answer:** 0, in well under a second. A plain loop over `Arithmetic.evaluate` takes 0.13 s on
this tree, and a run takes 0.03 s if the zero is a leaf in place of the chain. README.md lets a node
have any number of children, and only says to split one "if you want it shared out".

**What it did:** it gave 0 after 225 s. The time grows with the square of the width: 1.4 s for
100,000 leaves, and 5.8 s for 200,000. A wide product with no zero is as slow. For 200,000 of those
leaves it took 5.7 s, where the same factors along a spine took 0.07 s (and a million, 0.35 s).

### For the owner to decide
README.md names each of these gaps, so they aren't bugs, but each could hurt a user.
- **Going back to a saved copy of a live tree lets an abandoned update's value in.** On one leaf, I
  saved a copy, started `:add(100)`, did its job, put the copy back and started `:add(5)`.
  `end_round` took the old outcome, and the leaf then had the label `:add(5)` and the value 100,
  with no error. A copy can't be given another id. Two runs with the same id mix in the same way.
- **A round that's asked for just after calling off panics.** `jobs()` is then empty, so the usual
  line `live.end_round(List.filled_by(live.jobs().size, …))` panics, though a late outcome would
  just be refused. So does `run_round` after `start_update([])`, as in the README's lines on calling
  off if the list happens to be empty.
- **Ordinary operations of your own can differ from a plain fold.** With F64 addition, a spine of
  -1e16, 1e16 and 1 gave 0 where a plain fold gives 1, since rounding breaks the laws. With Int
  products, 100 nodes that multiply by 10 above a 0 overflow in `compose` and panic, though every
  value is 0. The README's part on writing your own operations warns of neither.

## 2027-01-09, at 3fbdb8e
I looked where the review above didn't, and found one more bug, but no wrong value and no panic.
The code hasn't changed since that review, so bugs 1 and 2 are still open.

- **Tables:** 80,000 went through `from_parents`, of up to 265,000 rows, at sizes near each of its
  thresholds. Three in four had cycles or unknown parents, and each refusal named the right row.
  The good ones were grown with `add`, and then folded, kept live, and run from `plan.rounds` by a
  worker of my own that follows job.stet's comments. Most ran inside a parallel loop.
- **Other callers:** tasks, `tasks.isolated`, one to three cores, the package's tests as JavaScript
  and as Wasm, and each of the README's snippets.
- **Odd types:** labels that can't be copied, empty records, operations that borrow a table, and
  waiting operations of up to 512 KB.
- **For time and memory:** reading every node of a live tree, wide sums of huge numbers, and calling
  off 2,000 large updates, which took the peak from 41 MB after 20 of them to 50 MB.
- **As an importer:** `stet release` of 39 small programs. The review above changed the Value. I
  also changed the Label, the algebra's own fields and what its four functions call.

### Bug 3: a program with plain Int values can't be released either, if it takes their gcd
This is like bug 1, but for types that README.md doesn't warn of. Make a project with
`stet new . tool empty`, add the package as `you/treefold`, and write:

```stet
import you/treefold { Algebra, LiveTree, Plan, Tree }

data Divisor {}

Divisor is Algebra {
  Label = Int
  Value = Int
  Waiting = Int

  fn evaluate(self, label: Int, children: [Int]) -> Int {
    var common = label
    for child in children { common = common.gcd(child) }
    common
  }

  fn partial(self, label: Int, before: [Int], after: [Int]) -> Int {
    @evaluate(@evaluate(label, before), after)
  }

  fn compose(self, outer: Int, inner: Int) -> Int { outer.gcd(inner) }
  fn apply(self, waiting: Int, value: Int) -> Int { waiting.gcd(value) }
}

fn main() {
  var tree = Tree<Int>.new()
  root = tree.add(12, [tree.add(18)])
  plan = Plan.new(tree.shape)
  live = LiveTree.new(Divisor {}, plan, tree.labels, id: 1)
  Console.print("{live.value(root)}")
}
```

**Right answer:** `stet release` builds it. SPEC.md asks for a package that other programs import
with their own operations. These are lawful, and the program has no claim of its own. README.md says
that the proof "fails for some types", and Int isn't among those that it names.

**What it did:** `stet run` prints 6, but `stet release` and `stet prove --thorough` fail on the
package's own claim, and no release is built:

    release: FAILED: the claim at deps/you.treefold/memo.stet:71 isn't proved.

The same program is released if each `gcd` becomes `max`, or if it calls `fold` in place of the live
tree. So a user can't tell from their types whether they'll be able to ship. These fail too:

| Operations | Calls | Claims that weren't proved |
|-|-|-|
| The labels below each node, as a `List<Int>` that `evaluate`, `compose` and `apply` return `.sorted()`. Without `.sorted()`, it's released | `fold` | known.stet:120, worker.stet:24 and 73 |
| The three least labels, as a `List<Int>`, or all of them, as a sorted `List<Text>` | `fold` and a live tree | Those, and memo.stet:71 |
| `List<Int>` vectors, added with `List.filled_by(max(a.size, b.size), i => (a.get(i) else 0) + (b.get(i) else 0))` | `fold` and a live tree | The same four |
| A `u64` sum, in loops with `+%`, whose algebra holds a function: `data Total { weigh: fn(Int) -> u64 }`. One on Ints with `.sum()` is released | `fold` | board.stet:77, and with a live tree, memo.stet:122 |

These were released: labels that are Integers, Maps or floats, or that hold themselves or a
function; algebras that hold a Map, an Integer or a slice, or that recurse or hash; and values that
are floats, arrays, tuples, Decimals, Durations, ranged Ints, records, or products modulo a prime.

### For the owner to decide
- **Reading a live tree's nodes one by one can take thousands of times as long as `values()`.**
  README.md names the gap, since a read "may read a wide node's children", but one wide node can
  slow the reads of many narrow ones above it. With `MaxPlus` and `:plus(1)` nodes, make a chain of
  40,000, a chain of 200,000 and 300,000 leaves. Put a `:max` above the two tops and the leaves, in
  that order, and a chain of 200,000 above that. Calling `value` for each node took 43 s, where
  `values()` took 7 ms. It's hard to foresee: with 100,000 for the last three counts, the reads took
  7.5 s if the first chain had 20,000 nodes, and 10 ms if it had 10,000.
- **A wide `:add` is slow if two huge children come first.** It's a milder case of what bug 2 shows
  for products. Two numbers of three million bits and then a million leaves `:add(1)` took 3.6 s.
  With the leaves first, or with only one huge number, it took about 0.1 s.
