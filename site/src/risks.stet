// The tags that hang from the hem, and say what a snag in each column would cost.
import ./aim { AimButton }
import ./fabric { Column, columns }
import ./session

live is_weighing_lifeline = aim.current == :lifeline and session.game.has_use_for_lifeline()

live sweater = if @is_weighing_lifeline {
  session.game.after(:lifeline).sweater
} else {
  session.game.sweater
}

pub view Risks() {
  <div
    class="risks"
    class.weighing={@is_weighing_lifeline}
    role="group"
    aria-labelledby="risk-caption"
  >
    <span id="risk-caption">
      if @is_weighing_lifeline { "With a lifeline" } else { "A snag would cost" }
    </span>
    for column in 0..columns { <Tag column={column}/> }
  </div>
}

view Tag(column: Column) {
  live risk = @sweater.risk(column)
  live is_open = @sweater.fabric.has_open_loop(column)

  <AimButton
    aim={:snag(column)}
    class="plain tag"
    class.costly={@risk > 0}
    class.threatened={session.wandering_snag == column}
    class.covered={not @is_open}
    aria-label="Column {column + 1} risks {@risk} points"
    on.click={aim.point(:snag(column))}
  >
    if @risk > 0 { "−{@risk}" } else { "0" }
  </AimButton>
}
