// What the tests that draw random cases share.
import random { Rng }

pub fn pick<T: Copy>(edit rng: Rng, items: [T]) -> T { items[rng.below(items.size)] }
