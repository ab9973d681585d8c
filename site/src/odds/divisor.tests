test "it agrees with the library's, on numbers of any size" (a: u16, b: u16, scale: u8) {
  shared = Nat.from_u64(6).pow(scale)
  (first, second) = (shared.mul(Nat.from_u64(a)), shared.mul(Nat.from_u64(b)))
  expect greatest_common(first, second) == first.gcd(second)
}
