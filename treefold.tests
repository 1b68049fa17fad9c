import ./reference { Spelling, numbers }
import ./samples { Growth }
import ./support/plain { plain_fold }

test "an empty tree has no values" { expect fold(Spelling {}, Tree<Int>.new()).is_empty() }

test "each tree of a forest is folded" {
  var tree = Tree<Int>.new()
  _ = tree.add(7, [tree.add(8), tree.add(9)])
  _ = tree.add(6)
  expect fold(Spelling {}, tree) == ["8()", "9()", "7(8()9())", "6()"]
}

// bench/costly.stet has the same stars with costly leaves, and times them.
test "a caller's own operations fold a star on either side of 65,536 leaves" {
  shape = samples.large(:star, each(65_000, 66_000) + 1)
  tree = samples.labeled(shape, numbers(shape))
  expect fold(Spelling {}, tree) == plain_fold(Spelling {}, shape, tree.labels)
}

test "fold gives the plain fold's values" (steps: List<Growth>) {
  shape = samples.grown(steps)
  tree = samples.labeled(shape, numbers(shape))
  expect fold(Spelling {}, tree) == plain_fold(Spelling {}, shape, tree.labels)
}
