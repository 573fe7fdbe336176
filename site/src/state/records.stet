// The player's best shave of each customer, which the browser keeps.
import storage

// Each customer who has been saved, by name, with the most of their neck that was left whole.
live best = storage.slot("best-shaves", Map<Text, Int>())

pub fn best_percent(name: Str) -> Int? { @best.value.get(name) }

pub fn note_saved(name: Str, percent: Int) {
  @best.change(it => it[name] = max(percent, it.get(name) else 0))
}
