// What the page says about the move that has just been made.
import ../outcome { Outcome }

pub fn of(outcome: Outcome) -> Text {
  match outcome {
    :drew | :knitted => ""
    :finished(pattern, bonus) =>
      "{pattern.title}! That's {pattern.points} points.{bonus_news(bonus)}"
    :won_back(points, bonus) => "Darned back! That's {points} points.{bonus_news(bonus)}"
    :threaded => "The lifeline is in."
    :snagged(scar) if scar.stitches == 0 =>
      "The snag caught column {scar.spot.column + 1}, and nothing ran."
    :snagged(scar) => {
      stitches = scar.stitches.with_noun("stitch", "stitches")
      "Column {scar.spot.column + 1} ran: {stitches} and {scar.points} points lost."
    }
  }
}

fn bonus_news(bonus: Int) -> Text {
  if bonus == 0 { "" } else { " A sampler! That's {bonus} more." }
}
