import ./plan { Plan }
import ./reference { CheapSpelling, Spelling, numbers }
import ./run { Run }
import ./samples { Family }
import ./support/plain { plain_fold }

// A real one would need over four billion nodes.
test "a shape that outgrows its narrow numbers is still added to, planned and folded" {
  narrow = samples.large(each(Family.all), 300)
  var wide = Shape.new()
  for node in 0..narrow.size() {
    if node == 100 { wide.starts.widen() }
    if node == 101 { wide.parents.widen() }
    expect wide.add(narrow.children(node)) == node
  }

  before = copy wide
  expect wide.add([wide.size() - 1, wide.size() - 1]) fails :already_a_child(_) and wide == before
  for node in 0..narrow.size() { expect wide.parent(node) == narrow.parent(node) }

  plan = Plan.new(wide)
  expect plan.rounds == Plan.new(narrow).rounds

  labels = numbers(wide)
  var run = Run.with_blocks(CheapSpelling {}, plan, labels, id: 1, block_bits: 2)
  while not run.is_done() { run.run_round() }
  expect run.into_values() == plain_fold(Spelling {}, narrow, labels)
}
