import ../scripts { positions }
import ../viewing { expect_described }

test "a sweater's description has all that's on it, at every move" (
  seed: u32,
  nerve: u8,
  darns: Bool,
) {
  for (game, model) in positions(seed, nerve, darns) {
    expect_described(of(game), model, is_finished: game.is_over())
  }
}
