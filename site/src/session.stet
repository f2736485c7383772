// The game that's on the needles, and the moves that the page can make in it.
import locale
import storage
import ./aim
import ./fabric { Column, Spot }
import ./game { Move }
import ./motifs { Pattern }
import ./outcome { Outcome }
import ./record { Record }
import ./sound
import ./waking

live saved =
  storage.slot("dropped-stitch.game", Record { seed: 0 }, on.outside_change: follow_other_tab())

// The page plays on its own copy, so that it still works in a browser that can't save.
pub var record = @saved.found else Record { seed: todays_seed() }
pub live game = @record.replay()

// The token that's knitted or darned next. There's always one, unless the hand is empty.
var chosen_slot = 0
pub live slot = if @chosen_slot < @game.hand.size { @chosen_slot } else { 0 }
pub live yarn = @game.hand.get(@slot)

pub var last_outcome: Outcome? = none

// The column that a drawn snag is passing over, on its way to where it lands.
pub var wandering_snag: Column? = none

pub live can_undo = @record.ends_with_stitch() and not @game.is_over()

pub fn todays_seed() -> u32 {
  today = locale.local_date(Clock.now()) else return 0
  u32(Int(today.year) * 10_000 + Int(today.month) * 100 + Int(today.day))
}

pub fn start(seed: u32) {
  if change_record(Record { seed }) { @last_outcome = none }
}

// Every change that this tab makes goes through here. If another tab has saved a game that this one
// hasn't seen, it follows that game instead, and returns false.
fn change_record(next: Record) -> Bool {
  seen = copy @record
  @saved.read_again()
  if @saved.found is some(newest) and newest != seen { return false }
  @record = next

  // A slot whose save has failed stops hearing other tabs. `set` would then erase their work.
  @saved.change(it => it = copy next)
  true
}

fn follow_other_tab() {
  @record = @saved.found else return
  @last_outcome = none
}

live _catch_up = waking.watch(on.wake: @saved.read_again())

pub fn choose(slot: Int) {
  @chosen_slot = slot
  aim.move_on()
}

// A token of this color is picked if there is one, and otherwise the first.
fn choose_color(color: Pattern) { choose(@game.hand.find(color) else 0) }

fn play(move: Move) {
  if not @game.allows(move) { return }
  happened = outcome.of(move, @game, @game.after(move))
  if not change_record(Record { ..@record, moves: @record.moves + [move] }) { return }
  @last_outcome = happened
  aim.move_on()
  sound.announce(happened)
  match move {
    :draw => choose(0)
    :knit(spent, _) | :darn(spent, _) => choose_color(spent)
    :lifeline | :land_snag => {}
  }
}

pub fn draw() { play(:draw) }

pub fn thread_lifeline() { play(:lifeline) }

pub fn knit(column: Column) { play(:knit(@yarn else return, column)) }

pub fn darn(spot: Spot) { play(:darn(@yarn else return, spot)) }

pub fn undo() {
  var undone = copy @record
  if @can_undo
      and undone.moves.pop() is some(:knit(returned, _) | :darn(returned, _))
      and change_record(undone) {
    choose_color(returned)
    @last_outcome = none
  }
}

pub fn prefers_stillness() -> Bool { Window.matches_media("(prefers-reduced-motion: reduce)") }

// A snag hops along the open loops like a roulette ball, and slows to a stop on its own.
task land_snags {
  restart on @record

  @wandering_snag = none
  target = @game.snag_target() else return
  loops = @game.sweater.fabric.open_loops()
  last = loops.find(target) else panic("a snag lands on an open loop")
  await sleep(600ms)
  hops = if prefers_stillness() { 0 } else { min(3 * (loops.size - 1), 9) }
  for hops_left in reverse 0..=hops {
    @wandering_snag = loops[(last - hops_left).floor_mod(loops.size)].column
    sound.tick()
    await sleep(60ms + 400ms / (hops_left + 1))
  }

  play(:land_snag)
}
