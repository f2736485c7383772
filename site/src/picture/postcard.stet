// Paints a finished sweater with a caption, as a picture to keep.
import browser
import ./colors { cream, oatmeal }
import ./lettering { Lettering }
import ./picture { Picture }
import ./scene
import ./wool

const margin = 40.0
const width = scene.width + 2.0 * margin
const height = scene.height + 170.0

pub fn paint(picture: Picture, title: Str, detail: Str) -> HTMLCanvasElement {
  canvas = document.create_element("canvas")
  canvas.width = 2.0 * width
  canvas.height = 2.0 * height
  pen = canvas.get_context("2d") else return canvas
  pen.scale(2, 2)
  pen.fill_style = "#1f2b38"
  pen.fill_rect(0, 0, width, height)
  wool.placed(pen, margin, margin, () => picture.draw(pen, picture.at_rest()))
  pen.text_align = :center
  pen.fill_style = cream.css()
  pen.font = "italic 700 36px Georgia, serif"
  Lettering.write(pen, title, width / 2.0, height - 76.0)
  pen.fill_style = oatmeal.css()
  pen.font = "19px Georgia, serif"
  Lettering.write(pen, "Dropped Stitch · {detail}", width / 2.0, height - 42.0)
  canvas
}

// A canvas that's painted as the graphics crash stays clear, though nothing fails.
pub fn is_painted(canvas: HTMLCanvasElement) -> Bool {
  pen = canvas.get_context("2d") else return false
  pen.get_image_data(0, 0, 1, 1).data.list()[3] == 255
}
