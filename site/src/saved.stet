// What the browser keeps from one visit to the next.
import json { Json }
import storage
import ./rules/first_village { first_village }
import ./rules/holding { Holding }
import ./rules/sketch
import ./rules/village { Village }

// The villages are sketches, and the solved puzzles go by their titles. The errands have fields of
// their own, so that a tab that still runs an older page can read the maps.
data Progress {
  village: Text = "",
  errands: Text = "",
  kept: Text? = none,
  kept_errands: Text = "",
  best_score: Int = 0,
  solved: List<Text> = [],
}

Progress is Json

live progress = storage.slot("progress", Progress {})

// Errands that can't be read give way to the usual ones, and don't cost the player their map.
fn restore(map: Str, errands: Str) -> Village? {
  village = try sketch.parse(map)
  sketch.with_errands(village, errands) else village
}

pub live holding = Holding {
  village: restore(@progress.value.village, @progress.value.errands) else first_village,
  kept: restore(@progress.value.kept else "", @progress.value.kept_errands),
}

pub live best_score = @progress.value.best_score
pub live solved = @progress.value.solved

// Both are saved at once, so that a village is never written over before it has been kept.
pub fn keep_holding(changed: Holding) {
  @progress.change(it => {
    it.village = sketch.write(changed.village)
    it.errands = sketch.write_errands(changed.village)
    it.kept = changed.kept.map(sketch.write)
    it.kept_errands = changed.kept.map(sketch.write_errands) else ""
  })
}

pub fn keep_score(score: Int) {
  @progress.change(it => it.best_score = max(it.best_score, score))
}

pub fn keep_solved(title: Str) {
  @progress.change(it => if not it.solved.has(title) { it.solved.push(title) })
}
