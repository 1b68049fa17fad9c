import parallel
import ./reference { Spelling, numbers, plain_fold }
import ./samples { Family, Growth }
import ./shape { Shape }

// Reads the tree in every way, and expects these labels and their plain fold.
fn check_reads(live: LiveTree<Spelling>, shape: Shape, labels: [Int]) {
  expected = plain_fold(Spelling {}, shape, labels)
  expect List.filled_by(live.size(), node => live.label(node)) == labels
  expect parallel.filled_by(live.size(), node => live.value(node)) == expected
  expect live.values() == expected
}

fn check_new(shape: Shape) {
  plan = Plan.new(shape)
  check_reads(LiveTree.new(Spelling {}, plan, numbers(shape), id: 1), shape, numbers(shape))
}

test "every forest of up to eight nodes starts with the plain fold's values" {
  samples.each_forest(8, check_new)
}

test "so does a generated forest" (steps: List<Growth>) { check_new(samples.grown(steps)) }

test "so does a large tree" { check_new(samples.large(each(Family.all), 600)) }
