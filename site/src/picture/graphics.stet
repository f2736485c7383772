// When the browser's graphics are reset, as after a driver's crash, canvases are wiped, both on the
// page and off it.
import browser
import ./colors { Color }

// A canvas on the page has to be painted again whenever this changes.
pub var resets = 0

// These take too long to paint in every frame.
pub type Subject = strand(Color) | surround(trim: Color, scale_bits: u64)

var images = Map<Subject, HTMLCanvasElement>()

// Calls `paint` only if there's no image of this subject. The image is good for this frame alone.
pub fn kept_image(subject: Subject, paint: fn() -> HTMLCanvasElement) -> HTMLCanvasElement {
  if @images.get(subject) is some(image) { return image }
  painted = paint()

  // A surround is as large as the picture, so only the latest is kept.
  if subject is :surround(..) { @images.retain((other, _) => other is :strand(_)) }
  @images[subject] = painted
  painted
}

// The images hear of a reset one by one, and some are painted from others. So they all go at once.
task forget_wiped_images {
  restart on @images

  for _, image in @images { image.on_contextlost(_ => @images.clear()) }
  await until false
}

task count_resets {
  // The event doesn't bubble.
  window.on_contextrestored(_ => start_over(), capture: true)
  await until false
}

// An image that was painted while the graphics were away may be empty.
fn start_over() {
  @images.clear()
  @resets += 1
}
