// Measures how far a load was from its forecast, on a scale where a quiet night and a busy morning
// can be compared. A large load varies in proportion to its size, and its miss is the logarithm of
// the ratio. A small one varies by its square root, as random arrivals do.

// The load at which random arrivals vary by 5%, and the one kind of miss gives way to the other.
const crossover = 400.0

fn scaled(load: F64) -> F64 { 2.0 * (load / crossover).sqrt().asinh() }

// It's positive if the load was more than expected.
pub fn between(expected: F64, load: F64) -> F64 { scaled(load) - scaled(expected) }

// Returns the load that would miss `expected` by this much, or zero if none is that low.
pub fn load_at(expected: F64, miss: F64) -> F64 {
  crossover * (max(scaled(expected) + miss, 0.0) / 2.0).sinh().powi(2)
}
