// What the browser keeps from one visit to the next.
import json { Json }
import storage
import ./rules/first_village { first_village }
import ./rules/holding { Holding }
import ./rules/sketch

// The villages are sketches, and the solved puzzles go by their titles.
data Progress {
  village: Text = "",
  kept: Text? = none,
  best_score: Int = 0,
  solved: List<Text> = [],
}

Progress is Json

live progress = storage.slot("progress", Progress {})

pub live holding = Holding {
  village: sketch.parse(@progress.value.village) else first_village,
  kept: sketch.parse(@progress.value.kept else ""),
}

pub live best_score = @progress.value.best_score
pub live solved = @progress.value.solved

// Both are saved at once, so that a village is never written over before it has been kept.
pub fn keep_holding(changed: Holding) {
  @progress.change(it => {
    it.village = sketch.write(changed.village)
    it.kept = changed.kept.map(sketch.write)
  })
}

pub fn keep_score(score: Int) {
  @progress.change(it => it.best_score = max(it.best_score, score))
}

pub fn keep_solved(title: Str) {
  @progress.change(it => if not it.solved.has(title) { it.solved.push(title) })
}
