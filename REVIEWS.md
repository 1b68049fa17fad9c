# Reviews

## 2027-01-09, at 297d69e
I tried the package from programs that import it, and found two bugs, but no wrong value.

- **Against a plain fold:** over 300,000 random forests, most of them small and some of up to
  600,000 nodes, in 14 families and four numberings. Each went through runs (by `run_round`, by
  hand, shuffled and with repeats) and a live tree (updates of every size, calling off, late
  outcomes and reads in between). The operations were `arithmetic` and `max_plus` at the edges of a
  word, and a hash of my own whose labels and values are optional.
- **For time:** huge factors above a zero, very wide nodes, and updates of evenly spaced nodes.
- **As an importer:** `stet prove` and `stet release`, with operations of my own on various types.

### Bug 1: a program whose own values are big integers, Sets or Maps can't be released
Make a project with `stet new . tool empty`, add the package as `you/treefold`, and write:

```stet
import big { Integer }
import you/treefold { Algebra, Tree }

data Total {}

Total is Algebra {
  Label = Int
  Value = Integer
  Waiting = Integer

  fn evaluate(self, label: Int, children: [Integer]) -> Integer {
    var total = Integer.from_int(label)
    for child in children { total = total.add(child) }
    total
  }

  fn partial(self, label: Int, before: [Integer], after: [Integer]) -> Integer {
    @evaluate(label, before).add(@evaluate(0, after))
  }

  fn compose(self, outer: Integer, inner: Integer) -> Integer { outer.add(inner) }
  fn apply(self, waiting: Integer, value: Integer) -> Integer { waiting.add(value) }
}

fn main() {
  var tree = Tree<Int>.new()
  root = tree.add(1, [tree.add(2)])
  Console.print("{treefold.fold(Total {}, tree)[root]}")
}
```

**Right answer:** `stet release` builds it. SPEC.md asks for a package that other programs import
with their own operations. These are lawful, and the program has no claim of its own.

**What it did:** `stet run` prints 3, but `stet release` and `stet prove --thorough` fail on the
package's own claims, and no release is built:

    release: FAILED: 2 claims aren't proved (deps/you.treefold/known.stet:120, deps/you.treefold/worker.stet:73).

| `Value`, in a program like that one | Claims that weren't proved |
|-|-|
| `Map<Int, Int>`, counting the labels below each node | known.stet:120, worker.stet:73 |
| `data Node { tag: Int, kids: List<Node> }`, rebuilding the tree | The same |
| `Set<Int>`, the union of the labels below each node | Those, and worker.stet:24 |
| `ok(Integer) \| bad(Text)`, a sum that can go wrong | Those, and worker.stet:24 |
| `Set<Text>` or that `Node`, with a live tree too | memo.stet:71 as well |
| `List<Int>`, `u64?`, or `ok(Int) \| bad(Text)` | None: these pass |

### Bug 2: a product of many children takes minutes, even when it's 0
With `Arithmetic`, make a chain of four `:add(0)` nodes, and then a million leaves
`:add(1_000_000_007)`. Put one `:multiply(1)` node above the chain's top and the leaves, in that
order, and run it.

**Right answer:** 0, in well under a second. A plain loop over `Arithmetic.evaluate` takes 0.13 s on
this tree, and a run takes 0.03 s if the zero is a leaf in place of the chain. README.md lets a node
have any number of children, and only says to split one "if you want it shared out".

**What it did:** it gave 0 after 225 s. The time grows with the square of the width: 1.4 s for
100,000 leaves, and 5.8 s for 200,000. A wide product with no zero is as slow. For 200,000 of those
leaves it took 5.7 s, where the same factors along a spine took 0.07 s (and a million, 0.35 s).

### For the owner to decide
README.md names each of these gaps, so they aren't bugs, but each could hurt a user.
- **Going back to a saved copy of a live tree lets an abandoned update's value in.** On one leaf, I
  saved a copy, started `:add(100)`, did its job, put the copy back and started `:add(5)`.
  `end_round` took the old outcome, and the leaf then had the label `:add(5)` and the value 100,
  with no error. A copy can't be given another id. Two runs with the same id mix in the same way.
- **A round that's asked for just after calling off panics.** `jobs()` is then empty, so the usual
  line `live.end_round(List.filled_by(live.jobs().size, …))` panics, though a late outcome would
  just be refused. So does `run_round` after `start_update([])`, as in the README's lines on calling
  off if the list happens to be empty.
- **Ordinary operations of your own can differ from a plain fold.** With F64 addition, a spine of
  -1e16, 1e16 and 1 gave 0 where a plain fold gives 1, since rounding breaks the laws. With Int
  products, 100 nodes that multiply by 10 above a 0 overflow in `compose` and panic, though every
  value is 0. The README's part on writing your own operations warns of neither.
