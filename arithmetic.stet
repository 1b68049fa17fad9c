// Sums, differences and products of integers of any size.
//
// A fixed width wouldn't do, since a composed operation can overflow where no node's value does.

pub module

import big { Integer }
import ./algebra { Algebra }

pub type Operation =
  // This number plus the children. On a leaf, it's just the number.
  | add(Int)
  // This number times the children.
  | multiply(Int)
  // The first child minus the others, or 0 if there are none.
  | subtract

// The function from x to `scale * x + offset`.
pub data Affine { scale: Integer, offset: Integer }

pub data Arithmetic {}

pub Arithmetic is Algebra {
  Label = Operation
  Value = Integer
  Waiting = Affine

  fn evaluate(self, label: Operation, children: [Integer]) -> Integer {
    match label {
      :add(number) => sum(children).add_int(number)
      :multiply(number) => product(children).mul_int(number)
      :subtract => difference(children)
    }
  }

  fn partial(self, label: Operation, before: [Integer], after: [Integer]) -> Affine {
    (one, zero) = (Integer.from_int(1), Integer.from_int(0))
    match label {
      :add(number) => Affine { scale: one, offset: sum(before).add(sum(after)).add_int(number) }
      :multiply(number) => Affine {
        scale: product(before).mul(product(after)).mul_int(number),
        offset: zero,
      }
      :subtract if before.is_empty() => Affine { scale: one, offset: sum(after).neg() }
      :subtract => Affine { scale: one.neg(), offset: difference(before).sub(sum(after)) }
    }
  }

  fn compose(self, outer: Affine, inner: Affine) -> Affine {
    Affine { scale: outer.scale.mul(inner.scale), offset: outer.at(inner.offset) }
  }

  fn apply(self, waiting: Affine, value: Integer) -> Integer { waiting.at(value) }
}

fn Affine.at(self, x: Integer) -> Integer { @scale.mul(x).add(@offset) }

fn sum(numbers: [Integer]) -> Integer {
  var total = Integer.from_int(0)
  for number in numbers { total = total.add(number) }
  total
}

fn product(numbers: [Integer]) -> Integer {
  var total = Integer.from_int(1)
  for number in numbers { total = total.mul(number) }
  total
}

fn difference(numbers: [Integer]) -> Integer {
  if numbers.is_empty() { Integer.from_int(0) } else { numbers[0].sub(sum(numbers[1..])) }
}
