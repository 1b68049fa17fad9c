// Fast arithmetic for the usual case, where a node's operation has small coefficients.

import big { Integer, Nat, limbs_value, place_value }

// The function from x to `scale * x + offset`. The bounds leave room in an i128 for the offset and
// a digit times the scale.
pub type SmallAffine { pub readonly scale: Scale, pub readonly offset: Offset }
type Scale = Int where -(1 << 62) < it < 1 << 62
type Offset = i128 where -(1 << 126) < it < 1 << 126

pub inline fn SmallAffine.of(scale: i128, offset: i128) -> SmallAffine? {
  SmallAffine { scale: try Scale.of(scale), offset: try Offset.of(offset) }
}

pub fn SmallAffine.coefficients(self) -> (Integer, Integer) {
  (Integer.from_int(@scale), Integer.from_i128(@offset))
}

// The function that does `inner`, and then this.
pub inline fn SmallAffine.after(self, inner: SmallAffine) -> SmallAffine? {
  claim if result is some(both) {
    both.scale == @scale * inner.scale and both.offset == @scale * inner.offset + @offset
  }

  scaled = if Int.of(inner.offset) is some(offset) {
    i128(offset) * @scale
  } else {
    try inner.offset.checked_mul(@scale)
  }

  SmallAffine.of(i128(@scale) * inner.scale, try scaled.checked_add(@offset))
}

// Allocates nothing but the result.
pub inline fn SmallAffine.at(self, x: Integer) -> Integer {
  claim result.value() == @scale * x.value() + @offset

  limbs = x.magnitude.limbs
  if limbs.size > 1 and @scale != 0 { return @at_long(x) }
  to_integer(with_sign(limbs.get(0) else 0, x.negative) * @scale + @offset)
}

fn SmallAffine.at_long(self, x: Integer) -> Integer {
  claim result.value() == @scale * x.value() + @offset

  negative = x.negative != (@scale < 0)
  var limbs = List<u64>(), carry = with_sign(@offset, negative)
  spec start = carry
  spec digits = x.magnitude.limbs
  limbs.reserve(x.magnitude.limbs.size + 1)
  for at, limb in x.magnitude.limbs {
    invariant limbs_value(limbs) + carry * place_value(2 * at)
      == limbs_value(digits[..at]) * @scale.abs() + start

    spec (before, was) = (limbs, carry)
    carry += i128(limb) * @scale.abs()
    limbs.push(u64.wrap(carry))
    carry >>= 64
    proof carries(before, digits[..at], @scale.abs(), start, was, limb, limbs[at], carry)
  }

  // The offset has outweighed the product.
  if carry < 0 { return x.mul_int(@scale).add(Integer.from_i128(@offset)) }

  top = u64(carry)
  limbs.push(top)
  spec magnitude = limbs_value(digits) * @scale.abs() + start
  while limbs.last() == 0 {
    invariant limbs_value(limbs) == magnitude

    proof one_more_limb(limbs[..limbs.size - 1], 0)
    limbs.pop()
  }

  integer(negative and not limbs.is_empty(), limbs)
}

// Returns none if the number has more than 126 bits.
pub inline fn small_value(number: Integer) -> i128? {
  claim if result is some(value) { value == number.value() }

  limbs = number.magnitude.limbs
  if limbs.is_empty() { return 0 }

  // The mask is all ones for two digits, and spares a branch that's hard to predict.
  high = limbs[limbs.size - 1] & u64.wrap(1 - limbs.size)
  if (limbs.size > 2) | (high >= 1 << 62) { return none }
  with_sign((i128(high) << 64) + limbs[0], number.negative)
}

pub inline fn to_integer(number: i128) -> Integer {
  claim result.value() == number

  if number == 0 { return integer(false, []) }

  magnitude = with_sign(number, number < 0)
  high = u64(magnitude >> 64)
  var limbs: List<u64> = [u64.wrap(magnitude), high]
  limbs.truncate(1 + Int(high != 0))
  integer(number < 0, limbs)
}

pub inline fn integer(negative: Bool, take limbs: List<u64>) -> Integer {
  Integer { negative, magnitude: Nat { limbs } }
}

// Negates the number if asked to. Doing that first leaves a choice that needs no branch.
inline fn with_sign(number: i128, negates: Bool) -> i128 {
  negated = -number
  if negates { negated } else { number }
}

pub spec fn integer_of(number: i128) -> Integer {
  opaque

  claim result.value() == number

  size = if number < 0 { -number } else { number }
  (low, high) = (u64(size % (1 << 64)), u64(size / (1 << 64)))
  limbs: List<u64> = if high != 0 { [low, high] } else if low != 0 { [low] } else { [] }
  short_value(limbs)
  Integer { negative: number < 0, magnitude: Nat { limbs } }
}

proof fn short_value(limbs: [u64]) {
  claim if limbs.size <= 2 {
    limbs_value(limbs) == (limbs.get(0) else 0) + (limbs.get(1) else 0) * (1 << 64)
  }
}

proof fn one_more_limb(limbs: [u64], limb: u64) {
  claim limbs_value(limbs + [limb]) == limbs_value(limbs) + limb * place_value(2 * limbs.size)
}

// One step of multiplying `digits` by a scale, and adding `start`.
proof fn carries(
  limbs: [u64],
  digits: [u64],
  scale: Int,
  start: Int,
  carry: Int,
  digit: u64,
  limb: u64,
  next: Int,
) {
  require limbs.size == digits.size, carry + digit * scale == limb + next * (1 << 64)
  require limbs_value(limbs) + carry * place_value(2 * limbs.size)
    == limbs_value(digits) * scale + start
  claim limbs_value(limbs + [limb]) + next * place_value(2 * (limbs.size + 1))
    == limbs_value(digits + [digit]) * scale + start

  one_more_limb(limbs, limb)
}
