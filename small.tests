fn plain_at(scale: Int, offset: i128, x: Integer) -> Integer {
  x.mul_int(scale).add(Integer.from_i128(offset))
}

test "a small function is exact on a number of any length" (
  scale: Scale,
  offset: Offset,
  digits: List<u64>,
  is_negative: Bool,
) {
  x = Integer.from_sign_and_magnitude(is_negative, Nat.from_limbs(digits))
  expect SmallAffine { scale, offset }.at(x) == plain_at(scale, offset, x)
}

test "an offset can cancel a long product, or outweigh it" {
  offset = (i128(3) << 64) + each(-1, 0, 1)
  scale = each(-3, 3)
  x = Integer.from_i128(i128(-scale.sign()) << 64)
  expect SmallAffine { scale, offset }.at(x) == plain_at(scale, offset, x)
}
