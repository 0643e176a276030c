// The controls for one resident's errands.
import icons { Icon }
import extra/sortable { Move, Sortable }
import widgets/menus
import ../rules/clock
import ../rules/errands { Errand, Outing }
import ../rules/plan { Plan, earliest_hour, latest_hour, usual_plan }
import ../rules/source { Source }
import ../words
import ../workshop

pub view Planner(outing: Outing) {
  live planned = workshop.village.plan_of(outing.resident)
  live usual = usual_plan(outing.resident)
  live places = @planned.places_on_offer()

  fn set_calls(calls: [Source]) { workshop.replan(Plan { ..@planned, calls }) }

  fn reorder(move: Move<Source>) {
    var calls = copy @planned.calls
    move.apply(edit calls, place => place)
    set_calls(calls)
  }

  // The button that was pressed is about to be disabled, and would take the focus with it.
  fn reset() {
    workshop.replan(@usual)
    Window.focus("planner")
  }

  <div id="planner" role="group" aria-label="{outing.resident.title}’s errands" tabindex="-1">
    <label>
      "Leaves at"
      <select value={@planned.hour} on.change={workshop.replan(Plan { ..@planned, hour: value })}>
        for hour in earliest_hour..=latest_hour {
          <option value={hour}>{clock.time_text(clock.tick_at(hour))}</option>
        }
      </select>
    </label>
    <Sortable
      class="calls"
      items={outing.errands}
      id={errand => errand.place}
      name={errand => errand.place.title}
      label="{outing.resident.title}’s calls"
      on.move={reorder(value)}
    >
      view row(errand) {
        <Call
          errand={errand}
          on.remove={set_calls(@planned.calls.filter(place => place != errand.place))}
        />
      }
    </Sortable>
    <footer>
      if @places.is_empty() {
        <span class="muted">"No room for more calls"</span>
      } else {
        <menus.Menu class="small">
          view label() { <Icon name={icons.plus}/>"Add a call" }
          for place in @places key place {
            <menus.MenuItem on.click={set_calls(@planned.calls + [place])}>
              <span class="swatch" style.background-color={place.color}></span>{place.title}
            </menus.MenuItem>
          }
        </menus.Menu>
      }
      <button class="ghost small" disabled={@planned == @usual} on.click={reset()}>
        "Usual errands"
      </button>
    </footer>
  </div>
}

view Call(errand: Errand, on.remove) {
  <div class="call">
    <span class.muted={errand.outcome != :done}>
      <span class="swatch" style.background-color={errand.place.color}></span>
      {words.errand_text(errand)}
    </span>
    <button
      class="ghost icon small"
      aria-label="Remove {errand.place.title}"
      on.click={on.remove()}
    >
      <Icon name={icons.x}/>
    </button>
  </div>
}
