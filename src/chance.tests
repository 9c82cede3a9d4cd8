// Random choices for the tests and their models.
import random { Rng }

// Both ends are included.
pub fn between(edit rng: Rng, low: Int, high: Int) -> Int { low + rng.below(high - low + 1) }
