// The buttons that run the day.
import icons { Icon }
import ../rules/clock
import ../senses
import ../show
import ../workshop

live time_of_day = match show.phase {
  :errands => clock.time_text(show.round.day.tick)
  :morning => if show.is_at_kennel { "Dawn" } else { "Morning" }
  :breakfast => "Breakfast"
}

pub fn play_or_pause() {
  if show.phase == :breakfast { workshop.start_day() } else { show.toggle_playing() }
}

pub view Controls() {
  <div class="controls">
    <button class="primary play" on.click={play_or_pause()}>
      if show.phase == :breakfast {
        <Icon name={icons.sun}/>"Start a new day"
      } else if show.is_playing {
        <Icon name={icons.pause}/>"Pause"
      } else if show.is_at_kennel {
        <Icon name={icons.paw_print}/>"Let Biscuit out"
      } else {
        <Icon name={icons.play}/>"Carry on"
      }
    </button>
    <button class="ghost" aria-pressed={show.is_hurrying} on.click={show.toggle_hurrying()}>
      <Icon name={icons.fast_forward}/>"Hurry"
    </button>
    <button class="ghost" disabled={show.phase == :breakfast} on.click={show.skip()}>
      <Icon name={icons.skip_forward}/>
      if show.phase == :errands { "Skip to dawn" } else { "Skip to breakfast" }
    </button>
    <p class="time">{@time_of_day}</p>
    <button class="nose" aria-pressed={senses.is_nose_view} on.click={senses.toggle_nose_view()}>
      <Icon name={icons.wind}/>"Nose’s view"
    </button>
  </div>
}
