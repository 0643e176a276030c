// What the browser keeps from one visit to the next.
import storage
import ./rules/first_village { first_village }
import ./rules/sketch
import ./rules/village { Village }

live village_slot = storage.slot<Text>("village", "")
live best_slot = storage.slot("best-score", 0)

pub live village = sketch.parse(@village_slot.value) else first_village
pub live best_score = @best_slot.value

pub fn keep_village(changed: Village) {
  if changed != @village { @village_slot.set(sketch.write(changed)) }
}

pub fn keep_score(score: Int) { @best_slot.change(best => best = max(best, score)) }
