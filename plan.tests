import ./job { Join }
import ./plain_contraction { plain_schedule }
import ./samples { Family, Growth }

// Plays a plan on paper. Each node has a list of the nodes that it needs, and a job may only rely
// on what earlier rounds have done.
fn check_plan(shape: Shape) {
  plan = Plan.new(shape)
  expect plan.rounds == plain_schedule(shape)
  expect plan.rounds == contraction.schedule_by_sectors(shape)

  var needs = List.filled_by(shape.size(), node => copy shape.children(node))
  var has_value = List.filled(shape.size(), false)
  for round in plan.rounds {
    changed = Set.of(round.map(job => job.node()))
    expect round.size > 0 and changed.size == round.size

    for job in round {
      expect not has_value[job.node()]
      missing = needs[job.node()].filter(node => not has_value[node])
      match job {
        :finish(_) => expect missing.is_empty()
        :join(Join { inner, source, .. }) => {
          expect missing == [inner] and not changed.has(inner)
          expect needs[inner].filter(node => not has_value[node]) == [source]
        }
      }
    }

    for job in round {
      match job {
        :finish(node) => has_value[node] = true
        :join(join) => needs[join.outer] = [join.source]
      }
    }
  }

  expect has_value.all(it => it)
  expect plan.rounds.size <= 5 * shape.size().bit_width()
  expect plan.rounds.sum(round => round.size) <= 2 * shape.size()
}

test "an empty tree needs no rounds, and a leaf needs one" {
  expect Plan.new(Shape.new()).rounds.is_empty()
  expect Plan.new(samples.large(:spine, 1)).rounds == [[:finish(0)]]
}

test "a short spine is joined in pairs, and then swept in reverse" {
  expect Plan.new(samples.large(:spine, 5)).rounds == [
    [
      :finish(0),
      :join(Join { outer: 2, inner: 1, source: 0 }),
      :join(Join { outer: 4, inner: 3, source: 2 }),
    ],
    [:finish(2)],
    [:finish(4)],
    [:finish(1), :finish(3)],
  ]
}

test "every forest of up to eight nodes has a sound plan" { samples.each_forest(8, check_plan) }

test "a generated forest has a sound plan" (steps: List<Growth>) {
  check_plan(samples.grown(steps))
}

test "a large tree has a sound plan" { check_plan(samples.large(each(Family.all), 5000)) }

test "a tree that just fits a word, or just doesn't, has a sound plan" {
  family = each(Family.all)
  for size in 62..=66 { check_plan(samples.large(family, Size(size))) }
}

test "a tree of several sectors gets the plain version's rounds" {
  shape = samples.large(each(Family.all), 2 * 4096 + 1)
  expect Plan.new(shape).rounds == plain_schedule(shape)
}

test "a spine gets the plain version's rounds, wherever the groups cut it" (
  lone_nodes: u8,
  length: u8,
) {
  var shape = Shape.new()
  for _ in 0..lone_nodes { _ = shape.add([]) }
  var top = shape.add([])
  for _ in 0..length { top = shape.add([top]) }
  expect Plan.new(shape).rounds == plain_schedule(shape)
}

test "doubling a spine adds just two rounds" {
  doublings = each(3..14)
  expect Plan.new(samples.large(:spine, 1 << doublings)).rounds.size == 2 * doublings
}
