// Maxima and sums, as in a longest path or the earliest time that some work can end.

pub module

import parallel
import ./algebra { Algebra, composes, is_lawful, keeps_partial_law }
import ./cell { AsIs, Cell, Inputs, holds, surround }

pub type Operation =
  // This number plus the children. On a leaf, it's just the number.
  | plus(Int)
  // The greatest of the children, or minus infinity if there are none.
  | max

// Minus infinity stands for "impossible": it loses every maximum, and takes over every sum. A
// finite score adds up at most one Int from each node, so no tree can overflow an i128.
pub type Score = minus_infinity | finite(i128)

Score is Shown {
  fn text(self) -> Text {
    match self {
      :minus_infinity => "-infinity"
      :finite(number) => "{number}"
    }
  }
}

// The function from x to `max(x + shift, floor)`.
pub data Ramp { shift: Score, floor: Score }

pub data MaxPlus {}

pub MaxPlus is Algebra {
  Label = Operation
  Value = Score
  Waiting = Ramp

  fn evaluate(self, label: Operation, children: [Score]) -> Score {
    claim is_value(label, children, result)

    match label {
      :plus(number) => sum(children).plus(:finite(number))
      :max => greatest(children)
    }
  }

  fn partial(self, label: Operation, before: [Score], after: [Score]) -> Ramp {
    claim is_partial(label, before, after, result)

    match label {
      :plus(number) => Ramp {
        shift: sum(before).plus(sum(after)).plus(:finite(number)),
        floor: :minus_infinity,
      }
      :max => Ramp { shift: :finite(0), floor: greatest(before).at_least(greatest(after)) }
    }
  }

  fn compose(self, outer: Ramp, inner: Ramp) -> Ramp {
    Ramp { shift: outer.shift.plus(inner.shift), floor: outer.at(inner.floor) }
  }

  fn apply(self, waiting: Ramp, value: Score) -> Score { waiting.at(value) }

  // A composed shift can overflow on a score that its floor hides, so this uses exact sums.
  spec fn gives(self, waiting: Ramp, x: Score, y: Score) -> Bool {
    floor = waiting.floor
    if x is :finite(a) and waiting.shift is :finite(b) {
      y is :finite(c) and c == if floor is :finite(least) { max(a + b, least) } else { a + b }
    } else {
      y == floor
    }
  }

  Cell = Score
  is_cheap = true

  inline fn evaluate_inputs(self, label: Operation, children: Inputs<Score>) -> Score {
    value = match label {
      :plus(number) => sum_with(:finite(number), children)
      :max => greatest_with(:minus_infinity, children)
    }

    prove is_value(label, scores_of(children), value)
    prove every scores: List<Score> {
      if holds(children, scores) { scores == scores_of(children) }
    }

    value
  }

  inline fn partial_inputs(
    self,
    label: Operation,
    before: Inputs<Score>,
    after: Inputs<Score>,
  ) -> AsIs<Ramp> {
    waiting = match label {
      :plus(number) => Ramp {
        shift: sum_with(sum_with(:finite(number), before), after),
        floor: :minus_infinity,
      }
      :max => Ramp {
        shift: :finite(0),
        floor: greatest_with(greatest_with(:minus_infinity, before), after),
      }
    }

    prove is_partial(label, scores_of(before), scores_of(after), waiting)
    prove every scores: List<Score> {
      if surround(before, after, scores, before.size()) and @evaluate(label, scores) returns value {
        @gives(waiting, scores[before.size()], value)
      }
    } by {
      fills_the_gap(label, scores, before.size(), waiting, @evaluate(label, scores))
    }

    AsIs { waiting }
  }
}

// A score is its own cell, so a run's list of them is already its result.
pub Score is Cell<Score> {
  is_plain = true

  spec fn held(self) -> Score? { self }

  // Writing a long list on all cores saves the small rounds from touching its pages one by one.
  fn blanks(count: Size) -> List<Score> {
    if count < 1 << 16 { return List.filled(count, Score.minus_infinity) }
    parallel.filled_by(count, _ => Score.minus_infinity)
  }

  fn fill(edit self, take value: Score) { self = value }

  fn value(self) -> read Score { self }

  fn into_values(take cells: List<Score>) -> List<Score> { cells }
}

inline fn sum_with(start: Score, scores: Inputs<Score>) -> Score {
  claim is_sum(start, scores_of(scores), result)

  var total = start
  for at in 0..scores.nodes.size { total = total.plus(scores.get(at)) }

  total
}

inline fn greatest_with(start: Score, scores: Inputs<Score>) -> Score {
  claim is_greatest(start, scores_of(scores), result)

  var best = start
  for at in 0..scores.nodes.size { best = best.at_least(scores.get(at)) }

  best
}

fn Ramp.at(self, x: Score) -> Score { x.plus(@shift).at_least(@floor) }

fn Score.plus(self, other: Score) -> Score {
  if self is :finite(a) and other is :finite(b) { :finite(a + b) } else { :minus_infinity }
}

fn Score.at_least(self, other: Score) -> Score {
  :finite(a) = self else return other
  :finite(b) = other else return self
  :finite(max(a, b))
}

fn sum(scores: [Score]) -> Score {
  claim match result {
    :minus_infinity => scores.has(:minus_infinity)
    :finite(total) => not scores.has(:minus_infinity) and total == scores.sum(finite_part)
  }

  var total = Score.finite(0)
  for score in scores { total = total.plus(score) }
  total
}

fn greatest(scores: [Score]) -> Score {
  claim result == :minus_infinity or scores.has(result)
  claim every score in scores { is_at_most(score, result) }

  var best = Score.minus_infinity
  for score in scores { best = best.at_least(score) }
  best
}

// A node's value, in whole numbers with no limit.
spec fn is_value(label: Operation, children: [Score], value: Score) -> Bool {
  match label {
    :plus(number) => is_sum(:finite(number), children, value)
    :max => is_greatest(:minus_infinity, children, value)
  }
}

spec fn is_partial(label: Operation, before: [Score], after: [Score], ramp: Ramp) -> Bool {
  match label {
    :plus(_) => is_value(label, before + after, ramp.shift) and ramp.floor == :minus_infinity
    :max => is_value(label, before + after, ramp.floor) and ramp.shift == :finite(0)
  }
}

spec fn is_sum(start: Score, scores: [Score], total: Score) -> Bool {
  is_impossible = start == :minus_infinity or scores.has(:minus_infinity)
  match total {
    :minus_infinity => is_impossible
    :finite(number) => not is_impossible and number == finite_part(start) + scores.sum(finite_part)
  }
}

spec fn is_greatest(start: Score, scores: [Score], best: Score) -> Bool {
  (best == start or scores.has(best))
    and is_at_most(start, best)
    and every score in scores { is_at_most(score, best) }
}

spec fn scores_of(inputs: Inputs<Score>) -> List<Score> {
  inputs.nodes.map(node => inputs.cells.get(node - inputs.first) else :minus_infinity)
}

spec fn finite_part(score: Score) -> Int {
  if score is :finite(number) { number } else { 0 }
}

spec fn is_at_most(low: Score, high: Score) -> Bool {
  if low is :finite(a) { high is :finite(b) and a <= b }
}

// These two state the laws just as a user reads them, with `apply` and `==`. No proof calls them,
// but `obeys_the_laws` goes through this module's own `gives`, and these would catch a slip in
// that. They leave out sums that overflow an i128, which no tree can reach.
pub proof fn partial_is_lawful(label: Operation, children: [Score], gap: Size) {
  require gap < children.size

  spec waiting = MaxPlus {}.partial(label, children[..gap], children[gap + 1..])
  claim MaxPlus {}.apply(waiting, children[gap]) == MaxPlus {}.evaluate(label, children)
}

pub proof fn compose_is_lawful(outer: Ramp, inner: Ramp, x: Score) {
  claim MaxPlus {}.apply(MaxPlus {}.compose(outer, inner), x)
    == MaxPlus {}.apply(outer, MaxPlus {}.apply(inner, x))
}

// So `fold` and `Run` give the ordinary fold's values with these operations.
pub proof fn obeys_the_laws() { claim is_lawful(MaxPlus {}) }

proof fn fills_the_gap(label: Operation, children: [Score], gap: Int, ramp: Ramp, value: Score) {
  require 0 <= gap < children.size
  require is_partial(label, children[..gap], children[gap + 1..], ramp),
    is_value(label, children, value)
  claim MaxPlus {}.gives(ramp, children[gap], value)
}
