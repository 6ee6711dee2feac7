// The proofs that nothing panics stop at these checks, so they're tried at the ends of each domain,
// and on numbers of every size.

// Returns a number of any size from 0 to `high`.
fn up_to(high: F64, bits: u64) -> F64 { F64.from_bits(bits % (high.bits() + 1)) }

test "the ends of each domain pass" {
  expect ln(each(0.01, 1e30)).abs() < 70.0
  expect log1p(-0.9) < 0.0 and log1p(1e30) < 70.0
  expect exp(-F64.infinity()) == 0.0 and exp(200.0) < 1e87
  expect asinh(0.0) == 0.0 and asinh(1e30) < 70.0
  expect sinh(0.0) == 0.0 and sinh(40.0) < 2e17
  expect faded(0.98, 0) == 1.0 and faded(0.98, 1) == 0.98 and faded(0.98, 2_000_000_000) == 0.0
}

test "numbers of every size pass" (seed: u64) {
  for index in 0..1_000 {
    bits = (seed +% u64(index)) *% 0x9e37_79b9_7f4a_7c15
    any_size = up_to(F64.infinity(), bits)
    expect ln(0.01 + up_to(9e29, bits)).abs() < 70.0
    expect log1p(up_to(1e30, bits)) >= 0.0 and log1p(-up_to(0.9, bits)) <= 0.0
    expect exp(up_to(200.0, bits)) >= 1.0 and 0.0 <= exp(-any_size) <= 1.0
    expect asinh(up_to(1e30, bits)) >= 0.0
    expect sinh(up_to(40.0, bits)) >= 0.0
    expect faded(0.98, Int(bits >> (33 + bits % 31))) <= 1.0
  }
}

test "a quantile lies among its values" (first: u64, rest: List<u64>) {
  values = ([first] + rest).map(bits => up_to(1e29, bits *% 0x9e37_79b9_7f4a_7c15))
  for found in quantiles(values, [0.025, 0.5, 0.975], 0.0, 1e30) {
    expect values.any(value => value <= found) and values.any(value => value >= found)
  }
}
