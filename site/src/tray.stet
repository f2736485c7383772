// The tokens in the hand, and the two things that a turn can be spent on.
import icons { Icon }
import ./aim { AimButton }
import ./bag
import ./session
import ./tokens { Ball, SnagBall }
import ./words/advice
import ./words/captions
import ./words/names
import ./words/news

pub view Tray() {
  <section class="tray" aria-label="Your turn">
    <p class="advice" role="status">
      <span>
        if session.last_outcome is some(outcome) and aim.current is :nothing | :stitch(_) {
          <b class.bad={outcome is :snagged(_)}>"{news.of(outcome)} "</b>
        }
        {advice.of(session.game, session.yarn, aim.current)}
      </span>
    </p>
    <button
      id="draw"
      class="turn primary"
      disabled={not session.game.allows(:draw)}
      on.click={session.draw()}
    >
      <strong>"Draw {bag.handful}"</strong>
      <small>{captions.for_draw(session.game)}</small>
    </button>
    <Hand/>
    <AimButton
      aim={:lifeline}
      id="lifeline"
      class="turn"
      disabled={not session.game.allows(:lifeline)}
      on.click={session.thread_lifeline()}
    >
      <strong>"Lifeline"</strong>
      <small>{captions.for_lifeline(session.game)}</small>
      if captions.lifeline_warning(session.game) is some(warning) {
        <small class="warning">{warning}</small>
      }
    </AimButton>
    <button
      class="undo icon ghost"
      aria-label="Undo stitch"
      data-tip="Undo stitch"
      disabled={not session.can_undo}
      on.click={session.undo()}
    >
      <Icon name={icons.undo_2}/>
    </button>
  </section>
}

view Hand() {
  <div class="hand" role="group" aria-label="Your hand">
    for slot, yarn in session.game.hand key slot {
      <button
        class="plain token"
        aria-label={names.yarn_name(yarn)}
        aria-pressed={slot == session.slot}
        on.click={session.choose(slot)}
      >
        <Ball yarn={yarn}/>
      </button>
    }
    for i, _ in session.game.snags key i {
      <span class="token drawn-snag" role="img" aria-label="snag"><SnagBall/></span>
    }
    if session.game.hand.is_empty() and session.game.snags.is_empty() {
      <span class="muted">"Your hand is empty"</span>
    }
  </div>
}
