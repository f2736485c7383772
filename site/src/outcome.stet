// What came of a move, for the page to announce.
import ./game { Game, Move, Scar }
import ./motifs { Pattern }

pub type Outcome =
  | drew
  | knitted
  | finished(Pattern)
  | won_back(points: Int)
  | snagged(Scar)
  | threaded

pub fn of(move: Move, before: Game, after: Game) -> Outcome {
  match move {
    :draw => :drew
    :lifeline => :threaded
    :land_snag => :snagged(after.scars[before.scars.size])
    :darn(_, _) if after.won_back.last() is some(points) and points > 0 => :won_back(points)
    :knit(_, _) | :darn(_, _) => {
      motif = after.sweater.motifs.get(before.sweater.motifs.size) else return :knitted
      :finished(motif.pattern)
    }
  }
}
