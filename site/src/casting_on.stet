// Starting a sweater, from the menu or from a link.
import router
import widgets/dialog
import widgets/menus
import ./session

pub view NewSweaterMenu() {
  <menus.Menu class="ghost" aria-label="New sweater">
    view label() { "New" }
    <menus.MenuItem on.click={cast_on_at_random()}>"A fresh bag"</menus.MenuItem>
    <menus.MenuItem on.click={cast_on(session.todays_seed())}>"Today's bag"</menus.MenuItem>
    <menus.MenuItem on.click={cast_on(session.record.seed)}>"This bag again"</menus.MenuItem>
  </menus.Menu>
}

pub fn cast_on_at_random() { cast_on(u32(Random.below(1_000_000))) }

action cast_on(seed: u32) {
  skip if running

  if await may_start_over(seed) { session.start(seed) }
}

fn may_start_over(seed: u32) -> Bool {
  if session.record.moves.is_empty() or session.game.is_over() { return true }
  await dialog.confirm(
    "Unravel this sweater?",
    detail: "It isn't finished, and you'll lose it if you cast on from bag {seed}.",
    accept: "Unravel it",
    decline: "Keep knitting",
    is_destructive: true,
  )
}

// A link such as "?bag=12" offers that bag once, so that a reload doesn't offer it again.
task follow_link {
  linked = router.query("bag") else return
  router.replace("?")
  seed = u32.of(linked.to_int() else return) else return
  if seed != session.record.seed { cast_on(seed) }
}
