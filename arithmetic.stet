// Sums, differences and products of integers of any size.
//
// A fixed width wouldn't do, since a composed operation can overflow where no node's value does.

pub module

import big { Integer }
import parallel
import ./algebra { Algebra, is_lawful, keeps_partial_law }
import ./cell { Inputs, Packs, holds, surround, values_of }
import ./small { SmallAffine, integer_of, small_value, to_integer }

pub type Operation =
  // This number plus the children. On a leaf, it's just the number.
  | add(Int)
  // This number times the children.
  | multiply(Int)
  // The first child minus the others, or 0 if there are none.
  | subtract

// The function from x to `scale * x + offset`.
pub data Affine { scale: Integer, offset: Integer }

pub data Arithmetic {}

pub Arithmetic is Algebra {
  Label = Operation
  Value = Integer
  Waiting = Affine

  fn evaluate(self, label: Operation, children: [Integer]) -> Integer {
    claim result.value() == exact(label, children)

    match label {
      :add(number) => sum(children).add_int(number)
      :multiply(number) => product(children).mul_int(number)
      :subtract => difference(children)
    }
  }

  fn partial(self, label: Operation, before: [Integer], after: [Integer]) -> Affine {
    claim is_partial(label, before, after, result.scale.value(), result.offset.value())

    (one, zero) = (Integer.from_int(1), Integer.from_int(0))
    match label {
      :add(number) => Affine { scale: one, offset: sum(before).add(sum(after)).add_int(number) }
      :multiply(number) => Affine {
        scale: product(before).mul(product(after)).mul_int(number),
        offset: zero,
      }
      :subtract if before.is_empty() => Affine { scale: one, offset: sum(after).neg() }
      :subtract => Affine { scale: one.neg(), offset: difference(before).sub(sum(after)) }
    }
  }

  fn compose(self, outer: Affine, inner: Affine) -> Affine {
    Affine { scale: outer.scale.mul(inner.scale), offset: outer.at(inner.offset) }
  }

  fn apply(self, waiting: Affine, value: Integer) -> Integer { waiting.at(value) }

  // Unlike the default, this doesn't ask that `apply` has the memory to return.
  spec fn gives(self, waiting: Affine, x: Integer, y: Integer) -> Bool {
    y.value() == waiting.scale.value() * x.value() + waiting.offset.value()
  }

  Cell = Integer
  Packed = PackedAffine
  is_cheap = true

  inline fn evaluate_inputs(self, label: Operation, children: Inputs<Integer>) -> Integer {
    found = fast_evaluate(label, children)
    prove every values: List<Integer> {
      if holds(children, values) and @evaluate(label, values) returns value { found == value }
    } by {
      found.equals_by_value(@evaluate(label, values))
    }

    found
  }

  inline fn partial_inputs(
    self,
    label: Operation,
    before: Inputs<Integer>,
    after: Inputs<Integer>,
  ) -> PackedAffine {
    packed = if small_partial(label, before, after) is some(small) {
      PackedAffine { form: :small(small) }
    } else {
      long_partial(label, before, after)
    }

    spec (scale, offset) = (packed.unpacked().scale.value(), packed.unpacked().offset.value())
    prove is_partial(label, integers_of(before), integers_of(after), scale, offset)
    prove every values: List<Integer> {
      if surround(before, after, values, before.size()) {
        exact(label, values) == scale * values[before.size()].value() + offset
      }
    } by {
      prove values[..before.size()] == integers_of(before)
        and values[before.size() + 1..] == integers_of(after)
      fills_the_gap(label, values, before.size(), scale, offset)
    }

    packed
  }

  inline fn compose_packed(self, outer: PackedAffine, inner: PackedAffine) -> PackedAffine {
    if outer.form is :small(last)
        and inner.form is :small(first)
        and last.after(first) is some(both) {
      return PackedAffine { form: :small(both) }
    }

    long_compose(outer, inner)
  }

  inline fn apply_packed(self, waiting: PackedAffine, value: Integer) -> Integer {
    found = match waiting.form {
      :small(small) => small.at(value)
      :long(affine) => affine.at(value)
    }

    prove every y: Integer {
      if @gives(waiting.unpacked(), value, y) { found == y }
    } by {
      found.equals_by_value(y)
    }

    found
  }
}

inline fn fast_evaluate(label: Operation, children: Inputs<Integer>) -> Integer {
  claim result.value() == exact(label, integers_of(children))

  count = children.nodes.size
  if count == 0 {
    return to_integer(match label {
      :add(number) | :multiply(number) => number
      :subtract => 0
    })
  }

  // The node is a small function of its one long child, if it has no other.
  var gap = 0
  while gap < count - 1 and small_value(children.get(gap)) is not none { gap += 1 }
  (before, after) = (children.part(0, gap), children.part(gap + 1, count))
  if small_partial(label, before, after) is some(small) {
    proof fills_the_gap(label, integers_of(children), gap, small.scale, small.offset)
    return small.at(children.get(gap))
  }

  long_evaluate(label, children)
}

// How a run keeps an Affine. Callers have no use for it.
pub type PackedAffine { form: Form }
type Form = small(SmallAffine) | long(Box<Affine>)

pub PackedAffine is Packs<Affine> {
  spec fn unpacked(self) -> Affine {
    claim if @form is :small(small) {
      result.scale.value() == small.scale and result.offset.value() == small.offset
    }

    match @form {
      :small(small) => Affine { scale: integer_of(small.scale), offset: integer_of(small.offset) }
      :long(affine) => affine
    }
  }

  fn pack(take waiting: Affine) -> PackedAffine { PackedAffine { form: :long(Box.of(waiting)) } }

  fn unpack<R: Owned>(self, use: pure fn(Affine) -> R uses nothing) -> R {
    match @form {
      :small(small) => {
        (scale, offset) = small.coefficients()
        proof {
          scale.equals_by_value(@unpacked().scale)
          offset.equals_by_value(@unpacked().offset)
        }

        use(Affine { scale, offset })
      }
      :long(affine) => use(affine)
    }
  }
}

// The same as `partial`, or none if that's too large.
inline fn small_partial(
  label: Operation,
  before: Inputs<Integer>,
  after: Inputs<Integer>,
) -> SmallAffine? {
  claim if result is some(small) {
    is_partial(label, integers_of(before), integers_of(after), small.scale, small.offset)
  }

  match label {
    :add(number) => SmallAffine.of(1, try small_sum(try small_sum(number, before), after))
    :multiply(number) =>
      SmallAffine.of(try small_product(try small_product(number, before), after), 0)
    :subtract if before.nodes.is_empty() =>
      SmallAffine.of(1, try i128(0).checked_sub(try small_sum(0, after)))
    :subtract => {
      rest = before.part(1, before.nodes.size)
      others = try small_sum(try small_sum(0, rest), after)
      SmallAffine.of(-1, try (try small_value(before.get(0))).checked_sub(others))
    }
  }
}

inline fn small_sum(start: i128, numbers: Inputs<Integer>) -> i128? {
  claim if result is some(total) { total == start + exact_sum(integers_of(numbers)) }

  var total = start
  for at in 0..numbers.nodes.size {
    total = try total.checked_add(try small_value(numbers.get(at)))
  }

  total
}

inline fn small_product(start: i128, numbers: Inputs<Integer>) -> i128? {
  claim if result is some(total) { total == start * exact_product(integers_of(numbers)) }

  var total = start
  for at in 0..numbers.nodes.size {
    total = try total.checked_mul(try small_value(numbers.get(at)))
  }

  total
}

// These three are for numbers that are too large for the fast code.
fn long_evaluate(label: Operation, children: Inputs<Integer>) -> Integer {
  claim result.value() == exact(label, integers_of(children))

  Arithmetic {}.evaluate(label, copies_of(children))
}

fn long_partial(label: Operation, before: Inputs<Integer>, after: Inputs<Integer>) -> PackedAffine {
  spec affine = result.unpacked()
  claim is_partial(
    label,
    integers_of(before),
    integers_of(after),
    affine.scale.value(),
    affine.offset.value(),
  )

  PackedAffine.pack(Arithmetic {}.partial(label, copies_of(before), copies_of(after)))
}

fn long_compose(outer: PackedAffine, inner: PackedAffine) -> PackedAffine {
  PackedAffine.pack(outer.unpack(last => inner.unpack(first => Arithmetic {}.compose(last, first))))
}

inline fn copies_of(numbers: Inputs<Integer>) -> List<Integer> {
  claim result == integers_of(numbers)

  values_of<Integer, Integer>(numbers)
}

fn Affine.at(self, x: Integer) -> Integer { @scale.mul(x).add(@offset) }

// Each step of a loop copies the total so far, which may be huge. So `sum` and `product` work out a
// longer list by halves, and then no digit is copied more than a few dozen times.
const most_terms_in_turn = 8
const most_digits_in_turn = 64

// The halves of a product with this many digits are worth a core each.
const least_digits_to_share = 1 << 12

fn sum(numbers: [Integer]) -> Integer {
  decreases numbers.size
  claim result.value() == exact_sum(numbers)

  if numbers.size > most_terms_in_turn {
    half = numbers.size / 2
    return sum(numbers[..half]).add(sum(numbers[half..]))
  }

  var total = Integer.from_int(0)
  for number in numbers { total = total.add(number) }
  total
}

fn product(numbers: [Integer]) -> Integer {
  decreases numbers.size
  claim result.value() == exact_product(numbers)

  if numbers.find_where(number => number.is_zero()) is some(at) {
    proof product_splits(numbers, at)
    return Integer.from_int(0)
  }

  digits = numbers.sum(number => number.magnitude.limbs.size)
  if numbers.size > 2 and digits > most_digits_in_turn {
    half = numbers.size / 2
    (low, high) = if digits < least_digits_to_share {
      (product(numbers[..half]), product(numbers[half..]))
    } else {
      parallel.both_complete(() => product(numbers[..half]), () => product(numbers[half..]))
    }

    proof product_splits(numbers, half - 1)
    return low.mul(high)
  }

  var total = Integer.from_int(1)
  for number in numbers { total = total.mul(number) }
  total
}

fn difference(numbers: [Integer]) -> Integer {
  if numbers.is_empty() { Integer.from_int(0) } else { numbers[0].sub(sum(numbers[1..])) }
}

// A node's value, in whole numbers with no limit.
spec fn exact(label: Operation, children: [Integer]) -> Int {
  match label {
    :add(number) => number + exact_sum(children)
    :multiply(number) => number * exact_product(children)
    :subtract => if children.is_empty() {
      0
    } else {
      children[0].value() - exact_sum(children[1..])
    }
  }
}

// Whether a node's value is `scale * x + offset`, if x is the child between these others.
spec fn is_partial(
  label: Operation,
  before: [Integer],
  after: [Integer],
  scale: Int,
  offset: Int,
) -> Bool {
  match label {
    :add(number) => scale == 1 and offset == number + exact_sum(before) + exact_sum(after)
    :multiply(number) =>
      scale == number * exact_product(before) * exact_product(after) and offset == 0
    :subtract => scale == (if before.is_empty() { 1 } else { -1 })
      and offset == exact(label, before) - exact_sum(after)
  }
}

spec fn integers_of(inputs: Inputs<Integer>) -> List<Integer> {
  inputs.nodes.map(node => inputs.cells.get(node - inputs.first) else integer_of(0))
}

spec fn exact_sum(numbers: [Integer]) -> Int { numbers.sum(number => number.value()) }

spec fn exact_product(numbers: [Integer]) -> Int {
  last = numbers.last() else return 1
  exact_product(numbers[..numbers.size - 1]) * last.value()
}

// These two state the laws just as a user reads them, with `apply` and `==`. No proof calls them,
// but `obeys_the_laws` goes through this module's own `gives`, and these would catch a slip in
// that.
pub proof fn partial_is_lawful(label: Operation, children: [Integer], gap: Size) {
  require gap < children.size

  spec waiting = Arithmetic {}.partial(label, children[..gap], children[gap + 1..])
  claim Arithmetic {}.apply(waiting, children[gap]) == Arithmetic {}.evaluate(label, children)

  product_splits(children, gap)
  Arithmetic {}.apply(waiting, children[gap])
    .equals_by_value(Arithmetic {}.evaluate(label, children))
}

pub proof fn compose_is_lawful(outer: Affine, inner: Affine, x: Integer) {
  spec at_once = Arithmetic {}.apply(Arithmetic {}.compose(outer, inner), x)
  spec in_turn = Arithmetic {}.apply(outer, Arithmetic {}.apply(inner, x))
  claim at_once == in_turn

  at_once.equals_by_value(in_turn)
}

// So `fold` and `Run` give the ordinary fold's values with these operations.
pub proof fn obeys_the_laws() {
  claim is_lawful(Arithmetic {})

  algebra = Arithmetic {}
  prove every label: Operation {
    every children: List<Integer> {
      every gap in 0..children.size { keeps_partial_law(algebra, label, children, gap) }
    }
  } by {
    waiting = algebra.partial(label, children[..gap], children[gap + 1..])
    fills_the_gap(label, children, gap, waiting.scale.value(), waiting.offset.value())
  }

  prove every waiting: Affine {
    every x: Integer {
      every y: Integer {
        if algebra.gives(waiting, x, y) and algebra.apply(waiting, x) returns found { found == y }
      }
    }
  } by {
    algebra.apply(waiting, x).equals_by_value(y)
  }
}

proof fn fills_the_gap(label: Operation, children: [Integer], gap: Int, scale: Int, offset: Int) {
  require 0 <= gap < children.size,
    is_partial(label, children[..gap], children[gap + 1..], scale, offset)
  claim exact(label, children) == scale * children[gap].value() + offset

  product_splits(children, gap)
}

proof fn product_splits(numbers: [Integer], at: Int) {
  require 0 <= at < numbers.size
  decreases numbers.size
  claim exact_product(numbers)
    == exact_product(numbers[..at]) * numbers[at].value() * exact_product(numbers[at + 1..])

  if at < numbers.size - 1 { product_splits(numbers[..numbers.size - 1], at) }
}
