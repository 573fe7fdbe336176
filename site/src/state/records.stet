// The player's best shave of each customer, which the browser keeps.
import json { Json }
import storage

// Each customer who has been saved, by name, with the most of their neck that was left whole.
data BestShaves { percents: Map<Text, Int> = Map() }
BestShaves is Json

live best = storage.slot("best-shaves", BestShaves {})

pub fn best_percent(name: Str) -> Int? { @best.value.percents.get(name) }

pub fn note_saved(name: Str, percent: Int) {
  @best.change(it => it.percents[name] = max(percent, it.percents.get(name) else 0))
}
