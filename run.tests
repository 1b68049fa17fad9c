import parallel
import random
import ./arithmetic { Arithmetic }
import ./max_plus { MaxPlus, Score }
import ./reference { CheapSpelling, Spelling, numbers }
import ./samples { Family, Growth }
import ./shape { Shape }
import ./support/plain { plain_fold }

fn all_outcomes<A: Algebra>(run: Run<A>) -> List<Outcome<A>> {
  List.filled_by(run.jobs().size, index => run.work(index))
}

// Hands each round's outcomes back shuffled, and checks every value as soon as it appears.
fn check_run(shape: Shape, seed: u64 = 0) {
  plan = Plan.new(shape)
  labels = numbers(shape)
  expected = plain_fold(Spelling {}, shape, labels)
  var run = Run.new(Spelling {}, plan, labels, id: 1), rng = random.new(seed)
  while not run.is_done() {
    var outcomes = all_outcomes(run)
    rng.shuffle(edit outcomes)
    run.end_round(outcomes)
    for node, value in expected { expect run.value(node) is none or run.value(node) == value }
  }

  expect run.round == plan.rounds.size
  expect run.into_values() == expected
}

// Small blocks put a small tree through the paths that share a round among the cores.
fn check_blocks(shape: Shape, block_bits: BlockBits) {
  plan = Plan.new(shape)
  labels = numbers(shape)
  var own = Run.with_blocks(Spelling {}, plan, labels, 1, block_bits)
  var cheap = Run.with_blocks(CheapSpelling {}, plan, labels, 2, block_bits)
  var callers = Run.with_blocks(Spelling {}, plan, labels, 3, block_bits)
  var is_finished = List.filled(shape.size(), false)
  expected = plain_fold(Spelling {}, shape, labels)
  for jobs in plan.rounds {
    expect own.jobs() == jobs and cheap.jobs() == jobs
    own.run_round()
    cheap.run_round()
    callers.end_round(all_outcomes(callers))
    for job in jobs { is_finished[job.node()] = job is :finish(_) }
    for node, value in expected {
      known = if is_finished[node] { some(value) } else { none }
      expect own.value(node) == known
        and cheap.value(node) == known
        and callers.value(node) == known
    }
  }

  expect own.into_values() == expected
    and cheap.into_values() == expected
    and callers.into_values() == expected
}

test "a node's children stay in order, whichever of them it waits for" {
  var shape = Shape.new()
  deep = shape.add([shape.add([shape.add([shape.add([])])])])
  (first, last) = (shape.add([]), shape.add([]))
  root = shape.add([shape.add([first, deep, last])])
  plan = Plan.new(shape)
  labels = numbers(shape)
  var run = Run.new(Spelling {}, plan, labels, id: 1)
  while not run.is_done() { run.end_round(all_outcomes(run)) }
  expect run.value(root) == "7(6(4()3(2(1(0())))5()))"
}

test "every forest of up to eight nodes gets the plain fold's values" {
  samples.each_forest(8, shape => check_run(shape))
}

test "a generated forest gets the plain fold's values" (steps: List<Growth>, seed: u64) {
  check_run(samples.grown(steps), seed)
}

test "a large tree gets the plain fold's values" { check_run(samples.large(each(Family.all), 600)) }

test "a generated forest gets the plain fold's values in blocks of any size" (
  steps: List<Growth>,
  bits: u8,
) {
  check_blocks(samples.grown(steps), bits % 4)
}

test "a large tree gets the plain fold's values in small blocks" {
  shape = samples.large(each(Family.all), 600)
  check_blocks(shape, 2)
  check_blocks(shape, 4)
}

test "a sweep that goes from the last node to the first gets the plain fold's values in blocks" {
  var shape = Shape.new()
  inners = List.filled_by(40, _ => shape.add([shape.add([])]))
  for inner in reverse inners { _ = shape.add([inner]) }
  check_blocks(shape, 2)
}

fn is_cheap<A: Algebra>(_: A) -> Bool { A.is_cheap }

test "the supplied operations count as cheap, and a caller's four functions don't" {
  expect is_cheap(Arithmetic {}) and is_cheap(MaxPlus {}) and not is_cheap(Spelling {})
}

test "the root is finished before the reverse sweep" {
  plan = Plan.new(samples.large(:spine, 5))
  labels = numbers(plan.shape)
  var run = Run.new(Spelling {}, plan, labels, id: 1)
  while run.value(4) is none { run.end_round(all_outcomes(run)) }
  expect run.round == 3 and run.value(3) is none and not run.is_done()
}

test "a round can't end without one of its jobs, and can be tried again" {
  plan = Plan.new(samples.large(:spine, 5))
  labels = numbers(plan.shape)
  var run = Run.new(Spelling {}, plan, labels, id: 1)
  expect run.end_round([]) fails :missing(0)
  expect run.end_round([run.work(0), run.work(2), run.work(2)]) fails :missing(1)
  expect run.round == 0 and run.value(0) is none

  run.end_round([run.work(2), run.work(0), run.work(2), run.work(1)])
  expect run.round == 1 and run.value(0) == "0()"
}

// A round this large is checked in several parts, and any one of them may have the fault.
test "a round of thousands of jobs is refused for one bad outcome, wherever that is" {
  plan = Plan.new(samples.large(:spine, 20_003))
  labels = List.filled(plan.shape.size(), max_plus.Operation.plus(1))
  var run = Run.new(MaxPlus {}, plan, labels, id: 1)
  late = run.work(1)
  run.run_round()
  outcomes = List.filled_by(run.jobs().size, index => run.work(index))
  expect outcomes.size == 5001

  for index in [0, 1, 2499, 2500, 2501, 4999, 5000] {
    var wrong = copy outcomes
    wrong[index] = outcomes[(index + 1) % outcomes.size]
    expect run.end_round(wrong) fails :missing(missing) and missing == index
    wrong[index] = late
    expect run.end_round(wrong) fails :from_another_round
    wrong.remove(index)
    expect run.end_round(wrong) fails :missing(lost) and lost == index
  }

  expect run.round == 1 and run.value(2) is none
  run.end_round(outcomes)
  while not run.is_done() { run.run_round() }
  expect run.into_values() == List.filled_by(labels.size, node => Score.finite(node + 1))
}

test "a late outcome from an earlier round is refused" {
  plan = Plan.new(samples.large(:spine, 5))
  labels = numbers(plan.shape)
  var run = Run.new(Spelling {}, plan, labels, id: 1)
  late = run.work(each(0..3))
  run.end_round(all_outcomes(run))
  expect run.end_round([run.work(0), late]) fails :from_another_round
  expect run.round == 1 and run.value(2) is none
}

test "an outcome of another plan with the same id is refused if this round has no such job" {
  (spine, star) = (Plan.new(samples.large(:spine, 3)), Plan.new(samples.large(:star, 3)))
  labels = numbers(spine.shape)
  other = Run.new(Spelling {}, star, labels, id: 1)
  var run = Run.new(Spelling {}, spine, labels, id: 1)
  expect run.end_round([run.work(0), other.work(1)]) fails :from_another_round
}

test "two runs with different labels can share a plan" {
  plan = Plan.new(samples.large(:spine, 3))
  (low, high) = ([1, 2, 3], [7, 8, 9])
  var first = Run.new(Spelling {}, plan, low, id: 1)
  var second = Run.new(Spelling {}, plan, high, id: 2)
  while not first.is_done() {
    first.run_round()
    second.run_round()
  }

  expect first.value(2) == "3(2(1()))" and second.value(2) == "9(8(7()))"
}

// Both are for a star of three nodes, which is two leaves under a sum.
const one_plus_two: List<arithmetic.Operation> = [:add(1), :add(2), :add(0)]
const hundreds: List<arithmetic.Operation> = [:add(100), :add(200), :add(0)]

// Does the rounds that are left, and returns the values.
fn finish(take run: Run<Arithmetic>) -> List<Text> {
  while not run.is_done() { run.end_round(all_outcomes(run)) }
  run.into_values().map(value => "{value}")
}

test "another run's outcome is refused, and the run can go on with its own" {
  plan = Plan.new(samples.large(:star, 3))
  var run = Run.new(Arithmetic {}, plan, one_plus_two, id: 1)
  other = Run.new(Arithmetic {}, plan, hundreds, id: 2)
  expect run.end_round([other.work(0), run.work(1)]) fails :from_another_run
  expect run.round == 0 and [0, 1, 2].all(node => run.value(node) is none)
  expect finish(run) == ["1", "2", "3"]
}

test "an outcome from another tree's run is refused, though its job looks the same" {
  (plan, lone) = (Plan.new(samples.large(:star, 3)), Plan.new(samples.large(:spine, 1)))
  var run = Run.new(Arithmetic {}, plan, one_plus_two, id: 1)
  other = Run.new(Arithmetic {}, lone, hundreds[..1], id: -1)
  expect run.end_round([other.work(0), run.work(1)]) fails :from_another_run
}

test "another run's outcome is refused whether or not each job has a good one" {
  plan = Plan.new(samples.large(:star, 3))
  var run = Run.new(Arithmetic {}, plan, one_plus_two, id: 1)
  foreign = Run.new(Arithmetic {}, plan, hundreds, id: 2).work(1)
  expect run.end_round([foreign, run.work(0), run.work(1)]) fails :from_another_run
  expect run.end_round([run.work(0), run.work(1), foreign]) fails :from_another_run
  expect run.end_round([foreign]) fails :from_another_run
  expect run.end_round([run.work(0)]) fails :missing(1)
}

test "a run's first bad outcome gives the reason for refusing a round" {
  plan = Plan.new(samples.large(:star, 3))
  var run = Run.new(Arithmetic {}, plan, one_plus_two, id: 1)
  (late, foreign) = (run.work(0), Run.new(Arithmetic {}, plan, hundreds, id: 2).work(0))
  run.end_round(all_outcomes(run))
  expect run.end_round([run.work(0), late, foreign]) fails :from_another_round
  expect run.end_round([run.work(0), foreign, late]) fails :from_another_run
}

test "runs with the same id aren't told apart" {
  plan = Plan.new(samples.large(:star, 3))
  var run = Run.new(Arithmetic {}, plan, one_plus_two, id: 1)
  run.end_round(all_outcomes(Run.new(Arithmetic {}, plan, one_plus_two, id: 1)))
  expect finish(run) == ["1", "2", "3"]
}

// The ids differ only above their low 32 bits.
test "a large round that's in order is refused for another run's outcome, wherever that is" {
  plan = Plan.new(samples.large(:star, 100_001))
  ones = List.filled(100_000, arithmetic.Operation.add(1)) + [arithmetic.Operation.add(0)]
  twos = List.filled(100_000, arithmetic.Operation.add(2)) + [arithmetic.Operation.add(0)]
  var run = Run.new(Arithmetic {}, plan, ones, id: 0)
  other = Run.new(Arithmetic {}, plan, twos, id: 4_294_967_296)
  for index in [0, 50_000, 99_999] {
    var outcomes = all_outcomes(run)
    outcomes[index] = other.work(index)
    expect run.end_round(outcomes) fails :from_another_run
  }

  expect finish(run)[100_000] == "100000"
}

test "each pass of a parallel loop can make a run of its own" {
  plan = Plan.new(samples.large(:star, 3))
  ids = [Int.min_value(), 0, Int.max_value()]
  values = parallel.map(ids, id => finish(Run.new(Arithmetic {}, plan, one_plus_two, id)))
  expect values.all(own => own == ["1", "2", "3"])
}

test "a refused round says what's wrong" {
  expect "{BadOutcomes.missing(3)}" == "job 3 of this round has no outcome"
  expect "{BadOutcomes.from_another_round}" == "an outcome isn't from this round"
  expect "{BadOutcomes.from_another_run}" == "an outcome is from another run"
}
