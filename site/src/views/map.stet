// The canvas: the loop that keeps it up to date, and the pointer and keys that build on it.
import browser
import ../paint/names
import ../paint/picture { Easel }
import ../paint/scene { Scene }
import ../paint/space
import ../rules/grid { Cell }
import ../senses
import ../show
import ../workshop

// A hidden tab gets no frames, so a longer gap counts as this many seconds.
const longest_frame = 0.5

// Name tags are enlarged only where style.css shrinks the map, for a narrow window or a very low
// one.
fn name_size_on(canvas: HTMLCanvasElement) -> F64 {
  if not Window.matches_media("(max-width: 66rem), (max-height: 28rem)") { return names.usual_size }
  names.readable_size(F64(canvas.client_width))
}

fn animate(canvas: HTMLCanvasElement) {
  easel = Easel.on(canvas) else return
  var last_frame = await Window.next_frame()
  loop {
    is_calm = Window.matches_media("(prefers-reduced-motion: reduce)")
    seconds = if is_calm { 0.0 } else { last_frame / 1000.0 }
    easel.draw(Scene {
      village: workshop.village,
      cursor: workshop.cursor,
      planned: workshop.outings,
      round: show.round,
      is_changed_since_round: workshop.is_changed_since_round,
      seconds,
      nose_radius: senses.nose_radius,
      spotlight: senses.spotlight,
      name_size: name_size_on(canvas),
    })

    now = await Window.next_frame()
    elapsed = min((now - last_frame) / 1000.0, longest_frame)
    show.pass_time(elapsed)
    senses.ease(elapsed, is_calm)
    last_frame = now
  }
}

// The pointer that's pressed on the map. Any other finger is ignored until it lifts.
var pressed_id: Int? = none

fn cell_under(event: PointerEvent) -> Cell? {
  space.cell_under(event.x / event.width, event.y / event.height)
}

fn pointer_down(event: PointerEvent) {
  if event.button != 0 or is_other_pointer(event) { return }
  cell = cell_under(event) else return
  @pressed_id = event.id
  workshop.press(cell)
}

fn is_other_pointer(event: PointerEvent) -> Bool { @pressed_id is some(id) and id != event.id }

fn pointer_up(event: PointerEvent, is_canceled: Bool = false) {
  if @pressed_id != event.id { return }
  @pressed_id = none
  if is_canceled { workshop.cancel_stroke() } else { workshop.release() }
}

fn key_down(event: KeyEvent) {
  cell = workshop.cursor else workshop.village.kennel
  match event.key {
    "ArrowLeft" => workshop.point_at(grid.shifted(cell, -1, 0) else cell)
    "ArrowRight" => workshop.point_at(grid.shifted(cell, 1, 0) else cell)
    "ArrowUp" => workshop.point_at(grid.shifted(cell, 0, -1) else cell)
    "ArrowDown" => workshop.point_at(grid.shifted(cell, 0, 1) else cell)
    "Enter" | " " => if not event.repeat {
      workshop.press(cell)
      workshop.release()
    }
    else => return
  }

  event.prevent_default()
}

pub view VillageMap() {
  <canvas
    id="map"
    role="application"
    aria-label="Village map. The arrow keys move, and Enter uses the tool."
    tabindex="0"
    on.mount={await animate(element)}
    on.pointerdown={pointer_down(event)}
    on.pointermove={if not is_other_pointer(event) { workshop.point_at(cell_under(event)) }}
    on.pointerup={pointer_up(event)}
    on.pointercancel={pointer_up(event, is_canceled: true)}
    on.pointerleave={if not event.touch { workshop.point_at(none) }}
    on.blur={workshop.point_at(none)}
    on.keydown={key_down(event)}
  ></canvas>
}
