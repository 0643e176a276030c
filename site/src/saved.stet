// What the browser keeps from one visit to the next.
import json { Json }
import storage
import ./rules/first_village { first_village }
import ./rules/sketch
import ./rules/village { Village }

// The village is a sketch, and the solved puzzles go by their titles.
data Progress { village: Text = "", best_score: Int = 0, solved: List<Text> = [] }
Progress is Json

live progress = storage.slot("progress", Progress {})

pub live village = sketch.parse(@progress.value.village) else first_village
pub live best_score = @progress.value.best_score
pub live solved = @progress.value.solved

pub fn keep_village(changed: Village) { @progress.change(it => it.village = sketch.write(changed)) }

pub fn keep_score(score: Int) {
  @progress.change(it => it.best_score = max(it.best_score, score))
}

pub fn keep_solved(title: Str) {
  @progress.change(it => if not it.solved.has(title) { it.solved.push(title) })
}
