// What the label says of a finished sweater. The drawer and the saved picture repeat some of it.
import ../game { Game }
import ../motifs { Pattern }

table rank(score: Int) -> Str {
  0..=39    => "The dog's blanket"
  40..=69   => "Good for gardening"
  70..=99   => "A weekend favorite"
  100..=129 => "Sunday best"
  130..=159 => "Best in show"
  else      => "A family heirloom"
}

pub fn verdict(score: Int) -> Text { "{rank(score)}: {score} points" }

pub fn tally(game: Game) -> Text {
  knitted = game.sweater.motifs.sum(motif => Int(motif.pattern.points)) + game.bonus_earned()
  (lost, darned_back) = (game.scars.sum(scar => scar.points), game.won_back.sum())
  if darned_back == 0 { return "{knitted} points knitted, and {lost} lost to snags" }
  "{knitted} points knitted, {lost} lost to snags, and {darned_back} darned back"
}

pub fn contents(game: Game) -> Text {
  motifs = Pattern.all.sum(pattern => game.sweater.count_whole(pattern))
  lifelines = game.sweater.fabric.lifelines.count(is_threaded => is_threaded)
  counts = [
    motifs.with_noun("whole motif", "whole motifs"),
    game.scars.size.with_noun("scar", "scars"),
    lifelines.with_noun("lifeline", "lifelines"),
  ].join(" · ")

  if game.sweater.is_sampler() { "{counts} · sampler" } else { counts }
}
