// Who goes where, and when.
import ../rules/clock
import ../rules/errands { Outing }
import ../words

pub view ErrandList(outings: [Outing]) {
  if outings.is_empty() { <p class="aside">"Nobody lives here yet. Build a home."</p> }
  <ul class="list errands">
    for outing in outings {
      <li>
        <div>
          <span>
            <span class="swatch" style.background-color={outing.resident.color}></span>
            "{outing.resident.title} leaves at {clock.time_text(outing.leaves_at)}, with {outing.resident.smell}"
          </span>
          <small>{outing.errands.map(words.errand_text).join(" → ")}</small>
        </div>
      </li>
    }
  </ul>
}
