// The controls for one resident's errands.
import browser
import ../rules/clock
import ../rules/errands { Outing }
import ../rules/plan { Plan, earliest_hour, latest_hour, usual_plan }
import ../workshop

pub view Planner(outing: Outing) {
  live planned = workshop.village.plan_of(outing.resident)
  live usual = usual_plan(outing.resident)

  // The button that was pressed is about to be disabled, and would take the focus with it.
  fn reset() {
    workshop.replan(@usual)
    Window.focus("planner")
  }

  <div
    id="planner"
    role="group"
    aria-label="{outing.resident.title}’s errands"
    tabindex="-1"
    on.mount={element.scroll_into_view(block: :nearest)}
  >
    <label>
      "Leaves at"
      <select value={@planned.hour} on.change={workshop.replan(Plan { ..@planned, hour: value })}>
        for hour in earliest_hour..=latest_hour {
          <option value={hour}>{clock.time_text(clock.tick_at(hour))}</option>
        }
      </select>
    </label>
    <footer>
      <button class="ghost small" disabled={@planned == @usual} on.click={reset()}>
        "Usual errands"
      </button>
    </footer>
  </div>
}
