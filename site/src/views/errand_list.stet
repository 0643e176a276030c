// Who goes where, and when.
import icons { Icon }
import ../rules/errands { Outing }
import ../rules/source { Source }
import ../words
import ../workshop
import ./planner { Planner }

// One resident is planned at a time, and stays open through a look at the diary.
var chosen: Source? = none

pub view ErrandList(outings: [Outing]) {
  if outings.is_empty() {
    <p class="aside">"Nobody lives here yet. Build a home."</p>
  } else if workshop.can_plan {
    <p class="lead">"Pick someone to plan their day."</p>
  } else {
    <p class="lead">"A puzzle’s errands can’t be changed."</p>
  }
  <ul class="errands">
    for outing in outings {
      if workshop.can_plan {
        <Resident outing={outing}/>
      } else {
        <li><Summary outing={outing}/></li>
      }
    }
  </ul>
}

view Resident(outing: Outing) {
  live is_open = @chosen == outing.resident

  fn toggle() {
    @chosen = if @is_open { none } else { outing.resident }
    Window.scroll_into_view("errands-{outing.resident.name}")
  }

  <li id="errands-{outing.resident.name}">
    <button class="plain opener" aria-expanded={@is_open} on.click={toggle()}>
      <Summary outing={outing}/>
      <span class="chevron"><Icon name={icons.chevron_down}/></span>
    </button>
    if @is_open { <Planner outing={outing}/> }
  </li>
}

view Summary(outing: Outing) {
  <span class="summary">
    <span class="departure">
      <span class="swatch" style.background-color={outing.resident.color}></span>
      {words.departure(outing)}
    </span>
    <small>
      if outing.errands.is_empty() { "No calls" }
      {outing.errands.map(words.errand_text).join(" → ")}
    </small>
    <b class="homecoming">{words.homecoming(outing)}</b>
  </span>
}
