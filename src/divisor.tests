fn euclid(a: Nat, b: Nat) -> Nat {
  division = a.div_rem(b) else return a
  euclid(b, division.remainder)
}

// The powers go up to the longest numbers that a join of two conversions can have.
test "the library's gcd is the greatest" (a: u64, b: u64, shared: u64) {
  common = Nat.from_u64(shared).pow(each(1, 16))
  first = Nat.from_u64(a).pow(each(1, 3, 16)).mul(common)
  second = Nat.from_u64(b).pow(each(1, 16)).mul(common)
  expect first.gcd(second) == euclid(first, second)
}
