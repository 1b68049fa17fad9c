import sim
import ./arithmetic { Arithmetic, Operation }
import ./plan { Plan }
import ./samples
import ./small { integer }

// The difference of two huge numbers can have a few digits, and still have room for all of theirs.
test "a value that's put back doesn't keep the room of the one that it replaces" {
  plan = Plan.new(samples.large(:spine, 1))
  var memo = Memo.new(Arithmetic {}, Wiring.new(plan), [Operation.add(7)])
  seven = memo.slot(0)
  var roomy = List<u64>.filled(10_000, 1)
  roomy.truncate(4)
  memo.put(0, :finished(integer(false, roomy)))
  memo.put_back(0, seven)

  var digits = replace(edit memo.cells[0], integer(false, [])).magnitude.limbs
  expect digits == [7] and sim.bytes_allocated(() => digits.reserve(100)) > 0
}
