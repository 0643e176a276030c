// What the browser keeps from one visit to the next.
import storage
import ./rules/first_village { first_village }
import ./rules/sketch
import ./rules/village { Village }

live village_slot = storage.slot<Text>("village", "")
live best_slot = storage.slot("best-score", 0)
live solved_slot = storage.slot("solved-puzzles", List<Text>())

pub live village = sketch.parse(@village_slot.value) else first_village
pub live best_score = @best_slot.value
pub live solved = @solved_slot.value

pub fn keep_village(changed: Village) { @village_slot.set(sketch.write(changed)) }

pub fn keep_score(score: Int) { @best_slot.change(best => best = max(best, score)) }

pub fn keep_solved(title: Str) {
  @solved_slot.change(titles => if not titles.has(title) { titles.push(title) })
}
