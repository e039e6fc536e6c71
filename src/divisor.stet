// What the proofs about lowest terms need to know of common divisors. Nothing here runs.
import big { Nat }

pub spec data Weights { first: Int, second: Int }

// Whether n is a multiple of a plus a multiple of b. Then whatever divides them both divides n.
pub spec fn is_combination(n: Int, a: Int, b: Int) -> Bool {
  opaque
  any weights: Weights { n == a * weights.first + b * weights.second }
}

pub spec fn are_coprime(a: Int, b: Int) -> Bool { is_combination(1, a, b) }

// The library doesn't prove this of its `gcd`, so the claims that need it have it as a condition.
pub spec fn gcd_is_greatest() -> Bool {
  every a: Nat, b: Nat {
    if a.gcd(b) returns common { is_combination(common.value(), a.value(), b.value()) }
  }
}

// ## Lemmas

proof fn combined(n: Int, a: Int, b: Int, weights: Weights) {
  require n == a * weights.first + b * weights.second
  claim is_combination(n, a, b)
}

pub proof fn divided_out(a: Int, b: Int, divisor: Int) {
  require divisor != 0, is_combination(divisor, a * divisor, b * divisor)
  claim are_coprime(a, b)
}

pub proof fn in_any_order_or_sign(n: Int, a: Int, b: Int) {
  require is_combination(n, a, b)
  claim is_combination(n, -a, b), is_combination(n, b, a), is_combination(n, -b, -a)

  unfold is_combination(n, a, b)
  prove every p: Weights {
    if n == a * p.first + b * p.second {
      is_combination(n, -a, b) and is_combination(n, b, a) and is_combination(n, -b, -a)
    }
  } by {
    combined(n, -a, b, Weights { first: -p.first, second: p.second })
    combined(n, b, a, Weights { first: p.second, second: p.first })
    combined(n, -b, -a, Weights { first: -p.second, second: -p.first })
  }
}

pub proof fn coprime_to_one(a: Int) {
  claim are_coprime(a, 1)

  combined(1, a, 1, Weights { first: 0, second: 1 })
}

// If a/b is in lowest terms and equals c/d, then d is a multiple of b.
pub proof fn has_least_bottom(a: Int, b: Int, c: Int, d: Int) {
  require are_coprime(a, b), b > 0, d > 0, a * d == c * b
  claim b <= d

  // This is the multiple.
  prove every p: Weights {
    if 1 == a * p.first + b * p.second { d == b * (c * p.first + d * p.second) }
  }
}
