// Proves a caller's own operations lawful, with only the names that an importer can use.

import treefold { Algebra, Tree }
import treefold/algebra { is_lawful }

// A part has to be rebuilt if it has changed, or if any part below it has to be.
data Rebuild {}

Rebuild is Algebra {
  Label = Bool
  Value = Bool
  Waiting = Bool

  fn evaluate(self, changed: Bool, children: [Bool]) -> Bool { changed or children.has(true) }

  fn partial(self, changed: Bool, before: [Bool], after: [Bool]) -> Bool {
    changed or before.has(true) or after.has(true)
  }

  fn compose(self, outer: Bool, inner: Bool) -> Bool { outer or inner }

  fn apply(self, waiting: Bool, value: Bool) -> Bool { waiting or value }
}

proof fn obeys_the_laws() { claim is_lawful(Rebuild {}) }

fn main() -> u8 {
  (tree, nodes) = Tree<Bool>.from_parents([false, false, false, true], [none, 0, 0, 2])
  values = treefold.fold(Rebuild {}, tree)
  if nodes.map(node => values[node]) == [true, false, true, true] { 0 } else { 1 }
}
