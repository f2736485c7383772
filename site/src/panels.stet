// What lies on the table around the sweater: the pattern book, the score and the bag.
import ./bag
import ./fabric { Spot }
import ./game { turns }
import ./motifs { Pattern }
import ./session
import ./tokens { Ball, SnagBall }
import ./words/captions
import ./words/names

pub view PatternBook() {
  <section class="patterns" aria-label="Motifs">
    <ul>
      for pattern in Pattern.all {
        count = session.game.sweater.count_whole(pattern)
        <li class="yarn-{pattern.name}" class.chosen={session.yarn == pattern}>
          <Chart pattern={pattern}/>
          <div>
            <h2>{pattern.title}</h2>
            <p>"{pattern.points}"<span>" points"</span></p>
          </div>
          if count > 0 { <b class="count">"×{count}"</b> }
        </li>
      }
    </ul>
  </section>
}

view Chart(pattern: Pattern) {
  motif = pattern.placed_at(Spot { row: 0, column: 0 }) else return
  last_column = motif.parts.map(part => Int(part.spot.column)).max() else 0
  last_row = motif.parts.map(part => Int(part.spot.row)).max() else 0

  <svg viewBox="-16 -16 32 32" role="img" aria-label={names.shape(pattern)}>
    for row in 0..=last_row {
      for column in 0..=last_column {
        is_used = motif.parts.any(part => part.spot.row == row and part.spot.column == column)
        <g
          class.used={is_used}
          transform="translate({column * 10 - last_column * 5} {last_row * 5 - row * 10})"
        >
          <rect x="-4.6" y="-4.6" width="9.2" height="9.2" rx="2"/>
          if is_used and pattern != :rope { <path d="M -2.2 -2 L 0 2.2 L 2.2 -2"/> }
          if pattern == :rope and column == 1 { <path d="M -12 2.5 L 2 -2.5 M -12 -2.5 L 2 2.5"/> }
        </g>
      }
    }
  </svg>
}

pub view Score() {
  <div class="standing">
    <dl class="score">
      <div>
        <dt>"Score"</dt>
        <dd id="score" key={session.game.sweater.score()}>"{session.game.sweater.score()}"</dd>
      </div>
      <div>
        <dt>"Turns left"</dt>
        <dd id="turns">"{session.game.turns_left}"</dd>
      </div>
      <div class="skein" aria-hidden="true">
        for turn in 0..turns { <i class.spent={turn >= session.game.turns_left}></i> }
      </div>
    </dl>
    <p id="sampler" class.earned={session.game.sweater.is_sampler()}>
      {captions.sampler_progress(session.game)}
    </p>
  </div>
}

pub view BagContents() {
  <section class="bag" aria-labelledby="bag-title">
    <h2 id="bag-title">"In the bag"</h2>
    <ul>
      for yarn in Pattern.all {
        <li>
          <span role="img" aria-label={names.yarn_name(yarn)}><Ball yarn={yarn}/></span>
          "{session.game.bag.count(token => token == :yarn(yarn))}"
        </li>
      }
      <li>
        <span role="img" aria-label="snag"><SnagBall/></span>
        "{bag.count_snags(session.game.bag)}"
      </li>
    </ul>
    <p>"No. {session.record.seed}"</p>
  </section>
}
