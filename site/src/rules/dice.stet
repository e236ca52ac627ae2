// A number has to give the same world for ever. Stet promises that `below` and `float` won't change
// from one release to the next, but not its own versions of these, so they're built here.
import random { Rng }

pub fn chance(edit rng: Rng, probability: F64) -> Bool { rng.float() < probability }

// This includes both ends.
pub fn between(edit rng: Rng, low: Size, high: Size) -> Int { low + rng.below(high - low + 1) }

pub fn choice<T: Copy + Equal>(edit rng: Rng, items: [T]) -> T? {
  claim if result is some(item) { items.has(item) } else { items.is_empty() }

  if items.is_empty() { none } else { items[rng.below(items.size)] }
}

// A position in `weights`, each as likely as its share of their total.
pub fn weighted(edit rng: Rng, weights: [F64]) -> Int {
  require not weights.is_empty()

  var left = rng.float() * weights.sum()
  for at, weight in weights[..weights.size - 1] {
    if left < weight { return at }
    left -= weight
  }

  weights.size - 1
}
