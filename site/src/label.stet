// The care label that a finished sweater gets, and the ways to show it to a friend.
import browser
import icons { Icon }
import widgets/toasts
import ./casting_on
import ./drawer
import ./options
import ./picture/picture { Picture }
import ./picture/postcard
import ./session
import ./words/summary

pub view Label() {
  live score = session.game.sweater.score()

  <section class="care-label" aria-label="Your finished sweater">
    <div role="status">
      <h2>{summary.verdict(@score)}</h2>
      <p>{summary.tally(session.game)}</p>
      <p>{summary.contents(session.game)}</p>
      <p class="fate">{drawer.fate().line}</p>
    </div>
    <div class="choices">
      <button class="again" on.click={casting_on.cast_on_at_random()}>"Knit another"</button>
      <button on.click={await save_picture()}><Icon name={icons.download}/>"Save picture"</button>
      <button on.click={await copy_dare()}><Icon name={icons.link}/>"Dare a friend"</button>
    </div>
  </section>
}

fn save_picture() {
  seed = session.record.seed
  canvas = postcard.paint(
    Picture(session.game, seed, options.has_symbols),
    summary.verdict(session.game.sweater.score()),
    summary.contents(session.game),
  )
  if await canvas.blob("image/png") is some(image) and postcard.is_painted(canvas) {
    Files.download(File([image], "dropped-stitch-{seed}.png", type: "image/png"))
  } else {
    toasts.show("This browser couldn't make the picture.", kind: :error)
  }
}

fn copy_dare() {
  link = "{window.location.origin}{window.location.pathname}?bag={session.record.seed}"
  dare =
    "I knitted {session.game.sweater.score()} points in Dropped Stitch. Try the same bag: {link}"
  if await Clipboard.write(dare) {
    toasts.show("Your score and a link to this bag are copied.", kind: :success)
  } else {
    toasts.show("Send your friend this link: {link}", duration: 0s)
  }
}
