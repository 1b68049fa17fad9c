// Sums, differences and products of integers of any size.
//
// A fixed width wouldn't do, since a composed operation can overflow where no node's value does.

pub module

import big { Integer }
import ./algebra { Algebra }

pub type Operation =
  // This number plus the children. On a leaf, it's just the number.
  | add(Int)
  // This number times the children.
  | multiply(Int)
  // The first child minus the others, or 0 if there are none.
  | subtract

// The function from x to `scale * x + offset`.
pub data Affine { scale: Integer, offset: Integer }

pub data Arithmetic {}

pub Arithmetic is Algebra {
  Label = Operation
  Value = Integer
  Waiting = Affine

  fn evaluate(self, label: Operation, children: [Integer]) -> Integer {
    claim result.value() == exact(label, children)

    match label {
      :add(number) => sum(children).add_int(number)
      :multiply(number) => product(children).mul_int(number)
      :subtract => difference(children)
    }
  }

  fn partial(self, label: Operation, before: [Integer], after: [Integer]) -> Affine {
    (one, zero) = (Integer.from_int(1), Integer.from_int(0))
    match label {
      :add(number) => Affine { scale: one, offset: sum(before).add(sum(after)).add_int(number) }
      :multiply(number) => Affine {
        scale: product(before).mul(product(after)).mul_int(number),
        offset: zero,
      }
      :subtract if before.is_empty() => Affine { scale: one, offset: sum(after).neg() }
      :subtract => Affine { scale: one.neg(), offset: difference(before).sub(sum(after)) }
    }
  }

  fn compose(self, outer: Affine, inner: Affine) -> Affine {
    Affine { scale: outer.scale.mul(inner.scale), offset: outer.at(inner.offset) }
  }

  fn apply(self, waiting: Affine, value: Integer) -> Integer { waiting.at(value) }
}

fn Affine.at(self, x: Integer) -> Integer { @scale.mul(x).add(@offset) }

fn sum(numbers: [Integer]) -> Integer {
  claim result.value() == exact_sum(numbers)

  var total = Integer.from_int(0)
  for number in numbers { total = total.add(number) }
  total
}

fn product(numbers: [Integer]) -> Integer {
  claim result.value() == exact_product(numbers)

  var total = Integer.from_int(1)
  for number in numbers { total = total.mul(number) }
  total
}

fn difference(numbers: [Integer]) -> Integer {
  if numbers.is_empty() { Integer.from_int(0) } else { numbers[0].sub(sum(numbers[1..])) }
}

// A node's value, in whole numbers with no limit.
spec fn exact(label: Operation, children: [Integer]) -> Int {
  match label {
    :add(number) => number + exact_sum(children)
    :multiply(number) => number * exact_product(children)
    :subtract => if children.is_empty() {
      0
    } else {
      children[0].value() - exact_sum(children[1..])
    }
  }
}

spec fn exact_sum(numbers: [Integer]) -> Int { numbers.sum(number => number.value()) }

spec fn exact_product(numbers: [Integer]) -> Int {
  last = numbers.last() else return 1
  exact_product(numbers[..numbers.size - 1]) * last.value()
}

// The laws of an Algebra.
pub proof fn partial_is_lawful(label: Operation, children: [Integer], gap: Size) {
  require gap < children.size

  spec waiting = Arithmetic {}.partial(label, children[..gap], children[gap + 1..])
  claim Arithmetic {}.apply(waiting, children[gap]) == Arithmetic {}.evaluate(label, children)

  product_splits(children, gap)
  Arithmetic {}.apply(waiting, children[gap])
    .equals_by_value(Arithmetic {}.evaluate(label, children))
}

pub proof fn compose_is_lawful(outer: Affine, inner: Affine, x: Integer) {
  spec at_once = Arithmetic {}.apply(Arithmetic {}.compose(outer, inner), x)
  spec in_turn = Arithmetic {}.apply(outer, Arithmetic {}.apply(inner, x))
  claim at_once == in_turn

  at_once.equals_by_value(in_turn)
}

proof fn product_splits(numbers: [Integer], at: Size) {
  require at < numbers.size
  decreases numbers.size
  claim exact_product(numbers)
    == exact_product(numbers[..at]) * numbers[at].value() * exact_product(numbers[at + 1..])

  if at < numbers.size - 1 { product_splits(numbers[..numbers.size - 1], at) }
}
