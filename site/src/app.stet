import browser
import ./paint/picture { Easel }
import ./rules/first_village { first_village }

fn paint(canvas: HTMLCanvasElement) {
  var easel = Easel.on(canvas) else return
  easel.draw(first_village)
}

view Page() {
  <main>
    <canvas
      id="map"
      style.width="1020px"
      role="img"
      aria-label="The village"
      on.mount={paint(element)}
    ></canvas>
  </main>
}
