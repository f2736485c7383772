// The canvas, and the controls that lie over it.
import browser
import ./picture/garment
import ./picture/scene

pub view Board() {
  <div class="board">
    <canvas role="img" aria-label="A sweater" on.mount={paint(element)}></canvas>
  </div>
}

fn paint(canvas: HTMLCanvasElement) {
  canvas.width = scene.width
  canvas.height = scene.height
  pen = canvas.get_context("2d") else return
  garment.draw_chalk(pen)
  garment.draw_sleeves(pen, garment.trim_for(0))
  garment.draw_hem(pen, garment.trim_for(0))
  garment.draw_yoke(pen, garment.trim_for(0))
}
