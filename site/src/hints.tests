import ./fabric { Column, Spot, Stitch }
import ./game { placement }
import ./motifs { Pattern }
import ./sketches { sweater_of }

test "a motif is under way until another stitch blocks it" {
  expect started(sweater_of(["orooooooo"])).map(motif => motif.pattern) == [:heart]
  expect started(sweater_of(["o........", "orooooooo"])).is_empty()
  expect started(sweater_of(["roooooooo"])).is_empty()
}

test "a stitch is shown in the motif that's furthest along" {
  sweater = sweater_of(["....gg..."])
  hint = best_use(sweater, placement(sweater.fabric, :fir, 3))
  expect hint == Pattern.fir.placed_at(Spot { row: 0, column: 3 })
  expect best_use(sweater, placement(sweater.fabric, :heart, 0)) is none
}

test "if a stitch could finish two motifs, the hint is the one that scores" {
  var sweater = sweater_of(["b...b....", "obobooooo"])
  parts = placement(sweater.fabric, :gull, 2)
  hint = best_use(sweater, parts) else panic("there's no hint")
  sweater.knit(parts)
  expect sweater.motifs == [hint]
}

test "a loop that two motifs want goes to the one that's further along" {
  stitches = wanted(sweater_of(["b........", "oboooo<>o"])).map(part => part.stitch)
  expect stitches == [:plain, :blue, :plain, :plain, :plain, :cable_left, :cable_right, :plain]
  expect wanted(sweater_of(["....r....", "oborooooo"]))[2].stitch == :red
}

fn snagged(column: Column, lines: [Str]) -> Sweater {
  var sweater = sweater_of(lines)
  sweater.snag(column)
  sweater
}

fn waiting_for(sweater: Sweater) -> List<Stitch> { wanted(sweater).map(part => part.stitch) }

test "a motif is possible while its dropped stitches are open to darning" {
  var sweater = snagged(2, ["...oooooo", "gggoooooo"])
  fir = Pattern.fir.placed_at(Spot { row: 0, column: 0 }) else panic("a fir fits there")
  parts = placement(sweater.fabric, :fir, 1)
  expect started(sweater) == [fir] and best_use(sweater, parts) == fir
  expect waiting_for(sweater) == [:plain, :green]
  sweater.thread_lifeline(0)
  expect started(sweater).is_empty() and best_use(sweater, parts) is none
  expect waiting_for(sweater) == [:plain, :plain]
}

test "a dropped stitch of another color blocks a motif" {
  expect started(snagged(2, ["...oooooo", "ggooooooo"])).is_empty()
}

test "a motif whose only stitch has dropped is still under way" {
  expect waiting_for(snagged(1, ["...oooooo", "obooooooo"])) == [:blue, :blue]
}

test "of two motifs that are equally far along, the loops wait for the one that needs no darn" {
  var sweater = snagged(0, ["....ooooo", "ggggooooo"])
  sweater.knit(placement(sweater.fabric, :fir, 1))
  expect waiting_for(sweater) == [:green, :plain]
}
