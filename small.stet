// Fast arithmetic for the usual case, where a node's operation has small coefficients.

import big { Integer, Nat }

// The function from x to `scale * x + offset`. The bounds leave room in an i128 for the offset and
// a digit times the scale.
pub type SmallAffine { scale: Scale, offset: Offset }
type Scale = Int where -(1 << 62) < it < 1 << 62
type Offset = i128 where -(1 << 126) < it < 1 << 126

pub inline fn SmallAffine.of(scale: i128, offset: i128) -> SmallAffine? {
  SmallAffine { scale: try Scale.of(scale), offset: try Offset.of(offset) }
}

pub fn SmallAffine.coefficients(self) -> (Integer, Integer) {
  (Integer.from_int(@scale), Integer.from_i128(@offset))
}

// The function that does `inner`, and then this.
pub inline fn SmallAffine.after(self, inner: SmallAffine) -> SmallAffine? {
  scaled = if Int.of(inner.offset) is some(offset) {
    i128(offset) * @scale
  } else {
    try inner.offset.checked_mul(@scale)
  }

  SmallAffine.of(i128(@scale) * inner.scale, try scaled.checked_add(@offset))
}

// Allocates nothing but the result.
pub inline fn SmallAffine.at(self, x: Integer) -> Integer {
  limbs = x.magnitude.limbs
  if limbs.size > 1 and @scale != 0 { return @at_long(x) }
  to_integer(with_sign(limbs.get(0) else 0, x.negative) * @scale + @offset)
}

fn SmallAffine.at_long(self, x: Integer) -> Integer {
  negative = x.negative != (@scale < 0)
  var limbs = List<u64>(), carry = with_sign(@offset, negative)
  limbs.reserve(x.magnitude.limbs.size + 1)
  for limb in x.magnitude.limbs {
    carry += i128(limb) * @scale.abs()
    limbs.push(u64.wrap(carry))
    carry >>= 64
  }

  // The offset has outweighed the product.
  if carry < 0 { return x.mul_int(@scale).add(Integer.from_i128(@offset)) }

  limbs.push(u64(carry))
  while limbs.last() == 0 { limbs.pop() }
  integer(negative and not limbs.is_empty(), limbs)
}

// Returns none if the number has more than 126 bits.
pub inline fn small_value(number: Integer) -> i128? {
  limbs = number.magnitude.limbs
  if limbs.is_empty() { return 0 }

  // The mask is all ones for two digits, and spares a branch that's hard to predict.
  high = limbs[limbs.size - 1] & u64.wrap(1 - limbs.size)
  if (limbs.size > 2) | (high >= 1 << 62) { return none }
  with_sign((i128(high) << 64) + limbs[0], number.negative)
}

pub inline fn to_integer(number: i128) -> Integer {
  if number == 0 { return integer(false, []) }

  magnitude = with_sign(number, number < 0)
  high = u64(magnitude >> 64)
  var limbs: List<u64> = [u64.wrap(magnitude), high]
  limbs.truncate(1 + Int(high != 0))
  integer(number < 0, limbs)
}

pub inline fn integer(negative: Bool, take limbs: List<u64>) -> Integer {
  Integer { negative, magnitude: Nat { limbs } }
}

// Negates the number if asked to, without a branch.
inline fn with_sign(number: i128, negates: Bool) -> i128 {
  mask = i128(-Int(negates))
  (number ^ mask) - mask
}
