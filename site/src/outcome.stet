// What came of a move, for the page to announce.
import ./game { Game, Move, Scar }
import ./motifs { Pattern }

// The bonus is 0 unless the move made a sampler.
pub type Outcome =
  | drew
  | knitted
  | finished(pattern: Pattern, bonus: Int)
  | won_back(points: Int, bonus: Int)
  | snagged(Scar)
  | threaded

pub fn of(move: Move, before: Game, after: Game) -> Outcome {
  bonus = after.bonus_earned() - before.bonus_earned()
  match move {
    :draw => :drew
    :lifeline => :threaded
    :land_snag => :snagged(after.scars[before.scars.size])
    :darn(_, _) if after.won_back.last() is some(points) and points > 0 => :won_back(points, bonus)
    :knit(_, _) | :darn(_, _) => {
      motif = after.sweater.motifs.get(before.sweater.motifs.size) else return :knitted
      :finished(motif.pattern, bonus)
    }
  }
}
