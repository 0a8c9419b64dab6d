// Helpers for the tests that draw their inputs from a seed.
import random

pub fn pick(edit rng: random.Rng, names: [Text]) -> Text { names[rng.below(names.size)] }

// Each name has this chance of being picked, and they come in any order.
pub fn pick_some(edit rng: random.Rng, names: [Text], percent: Int = 50) -> List<Text> {
  var picked = List<Text>()
  for name in names {
    if rng.below(100) < percent { picked.push(name) }
  }

  rng.shuffle(edit picked)
  picked
}
