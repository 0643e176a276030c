// Who goes where, and when.
import ../rules/errands { Outing }
import ../words

pub view ErrandList(outings: [Outing]) {
  if outings.is_empty() { <p class="aside">"Nobody lives here yet. Build a home."</p> }
  <ul class="errands">
    for outing in outings { <li><Summary outing={outing}/></li> }
  </ul>
}

view Summary(outing: Outing) {
  <span class="summary">
    <span class="departure">
      <span class="swatch" style.background-color={outing.resident.color}></span>
      {words.departure(outing)}
    </span>
    <small>
      if outing.errands.is_empty() { "No calls" }
      {outing.errands.map(words.errand_text).join(" → ")}
    </small>
    <b class="homecoming">{words.homecoming(outing)}</b>
  </span>
}
