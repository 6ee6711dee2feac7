// The functions of numbers that the model takes from Stet's libraries. The prover can't follow
// their code, so each is proved to be given a number in its domain, and its answer is checked to be
// in its range. The ranges are far wider than any rounding, so only a fault in a library could fail
// one.

import sorted

pub fn library_is_wrong() -> never { panic("a library function's answer is out of its range") }

fn checked(answer: F64, low: F64, high: F64) -> F64 {
  claim low <= result <= high

  if low <= answer <= high { answer } else { library_is_wrong() }
}

pub fn ln(x: F64) -> F64 {
  proved require 0.01 <= x <= 1e30

  checked(x.ln(), -100.0, 100.0)
}

pub fn log1p(x: F64) -> F64 {
  proved require -0.9 <= x <= 1e30

  checked(x.log1p(), -100.0, 100.0)
}

pub fn exp(x: F64) -> F64 {
  proved require x <= 200.0

  checked(x.exp(), 0.0, 1e90)
}

pub fn asinh(x: F64) -> F64 {
  proved require 0.0 <= x <= 1e30

  checked(x.asinh(), 0.0, 100.0)
}

pub fn sinh(x: F64) -> F64 {
  proved require 0.0 <= x <= 40.0

  checked(x.sinh(), 0.0, 1e18)
}

// Returns what's left after keeping this share of something, so many times over.
pub fn faded(kept: F64, times: Int) -> F64 {
  proved require 0.0 < kept <= 0.98 and times >= 0

  checked(kept.pow(F64(times)), 0.0, if times == 0 { 1.0 } else { 0.99 })
}

// Returns the value that has each fraction of these below it. `low` and `high` should leave room
// for rounding.
pub fn quantiles(values: [F64], fractions: [F64], low: F64, high: F64) -> List<F64> {
  proved require values.size > 0 and every value in values { low <= value <= high }
  proved require every fraction in fractions { 0.0 <= fraction <= 1.0 }
  claim result.size == fractions.size and every value in result { low <= value <= high }
  claim never panics except [library_is_wrong]

  found = sorted.quantiles(values, fractions) else panic("a value is NaN")
  if found.all(value => low <= value <= high) { found } else { library_is_wrong() }
}
