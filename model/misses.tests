expect (between(1e6, 2e6) - 2.0.ln()).abs() < 0.001
expect between(1.0, 2.0) < 0.05
expect load_at(1.0, -5.0) == 0.0
expect load_at(1.0, 10_000.0).is_finite()

test "load_at undoes between" (expected: u32, load: u32) {
  again = load_at(F64(expected), between(F64(expected), F64(load)))
  expect (again - F64(load)).abs() <= 1e-9 * (F64(load) + 1.0)
}
