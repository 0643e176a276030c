// The canvas, and the loop that keeps it up to date.
import browser
import ../senses
import ../paint/picture { Easel }
import ../paint/scene { Scene }
import ../show

// A hidden tab gets no frames, so a longer gap counts as this many seconds.
const longest_frame = 0.5

fn animate(canvas: HTMLCanvasElement) {
  var easel = Easel.on(canvas) else return
  var last_frame = await Window.next_frame()
  loop {
    is_calm = Window.matches_media("(prefers-reduced-motion: reduce)")
    seconds = if is_calm { 0.0 } else { last_frame / 1000.0 }
    easel.draw(Scene {
      village: show.round.day.village,
      round: show.round,
      seconds,
      nose_radius: senses.nose_radius,
      spotlight: senses.spotlight,
    })

    now = await Window.next_frame()
    elapsed = min((now - last_frame) / 1000.0, longest_frame)
    show.pass_time(elapsed)
    senses.ease(elapsed, is_calm)
    last_frame = now
  }
}

pub view VillageMap() {
  <canvas id="map" role="img" aria-label="The village" on.mount={await animate(element)}></canvas>
}
