// The key to the ribbons' colors.
import ../senses
import ../show

live scents = show.round.day.village.sources()

pub view Legend() {
  <div class="legend" role="group" aria-label="Pick out one scent">
    for scent in @scents key scent {
      <button
        class="plain"
        aria-pressed={senses.spotlight == scent}
        on.click={senses.toggle_spotlight(scent)}
      >
        <span class="swatch" style.background-color={scent.color}></span>{scent.smell}
      </button>
    }
  </div>
}
