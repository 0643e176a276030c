// The scents on one cell, as bars.
import ../rules/grid { Cell }
import ../show
import ../words
import ../workshop

pub view Whiffs(heading: Str, cell: Cell) {
  live whiffs = show.round.day.trails_shown_on(workshop.village).sniff(cell)

  <section class="whiffs">
    <h2 aria-live="polite">{heading}</h2>
    if @whiffs.is_empty() { <p class="muted">"No trails here."</p> }
    <ul>
      for whiff in @whiffs {
        percent = words.percent(whiff.strength)
        is_traced = show.round.walk?.has_traced(whiff.scent) else false
        <li class.traced={is_traced}>
          <span>
            if is_traced { "✓ " }"{whiff.scent.smell} "
          </span>
          <span>"{percent}%"</span>
          <i style.width="{percent}%" style.background-color={whiff.scent.color}></i>
        </li>
      }
    </ul>
  </section>
}
