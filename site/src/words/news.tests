import ../knitter { played }
import ../outcome
import ../scripts { positions }

test "just the moves that make a sampler announce one" (seed: u32, nerve: u8, darns: Bool) {
  seen = positions(seed, nerve, darns)
  for i, move in played(seed, nerve: nerve, darns: darns).moves {
    ((before, model_before), (after, model_after)) = (seen[i], seen[i + 1])
    expect of(outcome.of(move, before, after)).ends_with(" points. A sampler! That's 20 more.")
      == (model_after.is_sampler() and not model_before.is_sampler())
  }
}
