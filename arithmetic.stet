// Sums, differences and products of integers of any size.
//
// A fixed width wouldn't do, since a composed operation can overflow where no node's value does.

pub module

import big { Integer }
import ./algebra { Algebra }
import ./cell { Inputs, Packs, values_of }
import ./small { SmallAffine, small_value, to_integer }

pub type Operation =
  // This number plus the children. On a leaf, it's just the number.
  | add(Int)
  // This number times the children.
  | multiply(Int)
  // The first child minus the others, or 0 if there are none.
  | subtract

// The function from x to `scale * x + offset`.
pub data Affine { scale: Integer, offset: Integer }

pub data Arithmetic {}

pub Arithmetic is Algebra {
  Label = Operation
  Value = Integer
  Waiting = Affine

  fn evaluate(self, label: Operation, children: [Integer]) -> Integer {
    claim result.value() == exact(label, children)

    match label {
      :add(number) => sum(children).add_int(number)
      :multiply(number) => product(children).mul_int(number)
      :subtract => difference(children)
    }
  }

  fn partial(self, label: Operation, before: [Integer], after: [Integer]) -> Affine {
    (one, zero) = (Integer.from_int(1), Integer.from_int(0))
    match label {
      :add(number) => Affine { scale: one, offset: sum(before).add(sum(after)).add_int(number) }
      :multiply(number) => Affine {
        scale: product(before).mul(product(after)).mul_int(number),
        offset: zero,
      }
      :subtract if before.is_empty() => Affine { scale: one, offset: sum(after).neg() }
      :subtract => Affine { scale: one.neg(), offset: difference(before).sub(sum(after)) }
    }
  }

  fn compose(self, outer: Affine, inner: Affine) -> Affine {
    Affine { scale: outer.scale.mul(inner.scale), offset: outer.at(inner.offset) }
  }

  fn apply(self, waiting: Affine, value: Integer) -> Integer { waiting.at(value) }

  Cell = Integer
  Packed = PackedAffine

  inline fn evaluate_inputs(self, label: Operation, children: Inputs<Integer>) -> Integer {
    count = children.nodes.size
    if count == 0 {
      return to_integer(match label {
        :add(number) | :multiply(number) => number
        :subtract => 0
      })
    }

    // The node is a small function of its one long child, if it has no other.
    var gap = 0
    while gap < count - 1 and small_value(children.get(gap)) is not none { gap += 1 }
    if small_partial(label, children.part(0, gap), children.part(gap + 1, count)) is some(small) {
      return small.at(children.get(gap))
    }

    long_evaluate(label, children)
  }

  inline fn partial_inputs(
    self,
    label: Operation,
    before: Inputs<Integer>,
    after: Inputs<Integer>,
  ) -> PackedAffine {
    if small_partial(label, before, after) is some(small) {
      return PackedAffine { form: :small(small) }
    }

    long_partial(label, before, after)
  }

  inline fn compose_packed(self, outer: PackedAffine, inner: PackedAffine) -> PackedAffine {
    if outer.form is :small(last)
        and inner.form is :small(first)
        and last.after(first) is some(both) {
      return PackedAffine { form: :small(both) }
    }

    long_compose(outer, inner)
  }

  inline fn apply_packed(self, waiting: PackedAffine, value: Integer) -> Integer {
    match waiting.form {
      :small(small) => small.at(value)
      :long(affine) => affine.at(value)
    }
  }
}

// How a run keeps an Affine. Callers have no use for it.
pub type PackedAffine { form: Form }
type Form = small(SmallAffine) | long(Box<Affine>)

pub PackedAffine is Packs<Affine> {
  fn pack(take waiting: Affine) -> PackedAffine { PackedAffine { form: :long(Box.of(waiting)) } }

  fn unpack<R: Owned>(self, use: pure fn(Affine) -> R uses nothing) -> R {
    match @form {
      :small(small) => {
        (scale, offset) = small.coefficients()
        use(Affine { scale, offset })
      }
      :long(affine) => use(affine)
    }
  }
}

// The same as `partial`, or none if that's too large.
inline fn small_partial(
  label: Operation,
  before: Inputs<Integer>,
  after: Inputs<Integer>,
) -> SmallAffine? {
  match label {
    :add(number) => SmallAffine.of(1, try small_sum(try small_sum(number, before), after))
    :multiply(number) =>
      SmallAffine.of(try small_product(try small_product(number, before), after), 0)
    :subtract if before.nodes.is_empty() =>
      SmallAffine.of(1, try i128(0).checked_sub(try small_sum(0, after)))
    :subtract => {
      others = try small_sum(try small_sum(0, before.part(1, before.nodes.size)), after)
      SmallAffine.of(-1, try (try small_value(before.get(0))).checked_sub(others))
    }
  }
}

inline fn small_sum(start: i128, numbers: Inputs<Integer>) -> i128? {
  var total = start
  for at in 0..numbers.nodes.size {
    total = try total.checked_add(try small_value(numbers.get(at)))
  }

  total
}

inline fn small_product(start: i128, numbers: Inputs<Integer>) -> i128? {
  var total = start
  for at in 0..numbers.nodes.size {
    total = try total.checked_mul(try small_value(numbers.get(at)))
  }

  total
}

// These three are for numbers that are too large for the fast code.
fn long_evaluate(label: Operation, children: Inputs<Integer>) -> Integer {
  Arithmetic {}.evaluate(label, values_of<Integer, Integer>(children))
}

fn long_partial(label: Operation, before: Inputs<Integer>, after: Inputs<Integer>) -> PackedAffine {
  (earlier, later) = (values_of<Integer, Integer>(before), values_of<Integer, Integer>(after))
  PackedAffine.pack(Arithmetic {}.partial(label, earlier, later))
}

fn long_compose(outer: PackedAffine, inner: PackedAffine) -> PackedAffine {
  PackedAffine.pack(outer.unpack(last => inner.unpack(first => Arithmetic {}.compose(last, first))))
}

fn Affine.at(self, x: Integer) -> Integer { @scale.mul(x).add(@offset) }

fn sum(numbers: [Integer]) -> Integer {
  claim result.value() == exact_sum(numbers)

  var total = Integer.from_int(0)
  for number in numbers { total = total.add(number) }
  total
}

fn product(numbers: [Integer]) -> Integer {
  claim result.value() == exact_product(numbers)

  var total = Integer.from_int(1)
  for number in numbers { total = total.mul(number) }
  total
}

fn difference(numbers: [Integer]) -> Integer {
  if numbers.is_empty() { Integer.from_int(0) } else { numbers[0].sub(sum(numbers[1..])) }
}

// A node's value, in whole numbers with no limit.
spec fn exact(label: Operation, children: [Integer]) -> Int {
  match label {
    :add(number) => number + exact_sum(children)
    :multiply(number) => number * exact_product(children)
    :subtract => if children.is_empty() {
      0
    } else {
      children[0].value() - exact_sum(children[1..])
    }
  }
}

spec fn exact_sum(numbers: [Integer]) -> Int { numbers.sum(number => number.value()) }

spec fn exact_product(numbers: [Integer]) -> Int {
  last = numbers.last() else return 1
  exact_product(numbers[..numbers.size - 1]) * last.value()
}

// The laws of an Algebra.
pub proof fn partial_is_lawful(label: Operation, children: [Integer], gap: Size) {
  require gap < children.size

  spec waiting = Arithmetic {}.partial(label, children[..gap], children[gap + 1..])
  claim Arithmetic {}.apply(waiting, children[gap]) == Arithmetic {}.evaluate(label, children)

  product_splits(children, gap)
  Arithmetic {}.apply(waiting, children[gap])
    .equals_by_value(Arithmetic {}.evaluate(label, children))
}

pub proof fn compose_is_lawful(outer: Affine, inner: Affine, x: Integer) {
  spec at_once = Arithmetic {}.apply(Arithmetic {}.compose(outer, inner), x)
  spec in_turn = Arithmetic {}.apply(outer, Arithmetic {}.apply(inner, x))
  claim at_once == in_turn

  at_once.equals_by_value(in_turn)
}

proof fn product_splits(numbers: [Integer], at: Size) {
  require at < numbers.size
  decreases numbers.size
  claim exact_product(numbers)
    == exact_product(numbers[..at]) * numbers[at].value() * exact_product(numbers[at + 1..])

  if at < numbers.size - 1 { product_splits(numbers[..numbers.size - 1], at) }
}
