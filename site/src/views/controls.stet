// The buttons that run the day.
import icons { Icon }
import ../rules/clock
import ../show

live is_at_kennel = show.phase == :morning and show.round.walk?.paces() == 0

live time_of_day = match show.phase {
  :errands => clock.time_text(show.round.day.tick)
  :morning => if @is_at_kennel { "Dawn" } else { "Morning" }
  :breakfast => "Breakfast"
}

pub fn play_or_pause() {
  if show.phase == :breakfast {
    show.start_day(show.round.day.village)
  } else {
    show.toggle_playing()
  }
}

pub view Controls() {
  <div class="controls">
    <button class="primary play" on.click={play_or_pause()}>
      if show.phase == :breakfast {
        <Icon name={icons.sun}/>"Start a new day"
      } else if show.is_playing {
        <Icon name={icons.pause}/>"Pause"
      } else if @is_at_kennel {
        <Icon name={icons.paw_print}/>"Let Biscuit out"
      } else {
        <Icon name={icons.play}/>"Carry on"
      }
    </button>
    <button class="ghost" aria-pressed={show.is_hurrying} on.click={show.toggle_hurrying()}>
      <Icon name={icons.fast_forward}/>"Hurry"
    </button>
    <button class="ghost" disabled={show.phase == :breakfast} on.click={show.skip()}>
      <Icon name={icons.skip_forward}/>
      if show.phase == :errands { "Skip to dawn" } else { "Skip to breakfast" }
    </button>
    <p class="time">{@time_of_day}</p>
  </div>
}
