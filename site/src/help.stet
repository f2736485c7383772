// The rules, in short and in full.
import widgets/dialog
import widgets/shortcuts
import ./bag { handful, snag_count }
import ./game { most_kept, turns }
import ./keys
import ./sweater { sampler_bonus }

// This is chalked on the empty chest of a new sweater.
pub view Primer() {
  <div class="primer">
    <p>
      "Draw yarn from the bag, and knit it into the "
      <b>"motifs"</b>
      " on the cards, a row at a time."
    </p>
    <p>
      "Draw a "<b class="snag">"snag"</b>", and it catches an open loop and unravels what's below."
    </p>
    <p>
      "A "<b class="lifeline">"lifeline"</b>" stops the run, but costs one of your {turns} turns."
    </p>
  </div>
}

pub view Help() {
  var is_open = false

  <button class="ghost" on.click={@is_open = true}>"Rules"</button>
  if @is_open {
    <dialog.Dialog class="help" aria-labelledby="help-title" on.close={@is_open = false}>
      <h2 id="help-title" tabindex="-1" autofocus>"How to play"</h2>
      <Rules/>
      <button class="primary" on.click={@is_open = false}>"Back to knitting"</button>
    </dialog.Dialog>
  }
}

view Rules() {
  <div class="rules">
    <div>
      <h3>"Draw and knit"</h3>
      <p>
        "You have {turns} turns. A draw takes one, and gives you {handful} tokens. Pick a token, and then any open loop on the needle. "
        "You can keep up to {most_kept} for later. A colored loop is one that a motif is waiting for."
      </p>
      <h3>"Motifs"</h3>
      <p>
        "A motif scores while all its stitches survive, whatever is in its gaps. Each stitch counts in one motif only, and those that can't count fade. "
        "A ruined motif keeps its surviving stitches, so no other can use them."
      </p>
      <h3>"Samplers"</h3>
      <p>
        "A sweater with a whole heart, star, rope, fir and gull is a sampler, and scores {sampler_bonus} more. A ruined motif doesn't count, and a second set earns no second bonus. "
        "A snag that ruins your last of a kind takes the bonus too, and the tags count that."
      </p>
      <h3>"Cables"</h3>
      <p>
        "A cable takes two loops side by side, or makes a plain stitch on a lone one. A ladder that reaches a cable undoes it, and runs on down both columns."
      </p>
      <h3>"Darning"</h3>
      <p>
        "Pick a token, and then an outlined stitch that was that color before it dropped. It comes back for that token, and takes no turn. "
        "One purple darns a whole cable, or a lone one's plain stitch. A ruined motif scores again once all its stitches are back, but a darn can drop again. "
        "A knot can't be darned, and a lifeline seals the ladders below it for good."
      </p>
    </div>
    <div>
      <h3 class="snag">"Snags"</h3>
      <p>
        "The bag has {snag_count}. Each lands on a random open loop, and drops the stitches linked below it. "
        "The tags under the hem say what that would cost, so fill the costly loops before you draw. Point at a tag to see its ladder. "
        "A covered column's tag is dimmed, but a draw's snags can fill the row and carry on into the next, onto a column that was covered."
      </p>
      <h3 class="lifeline">"Lifelines"</h3>
      <p>
        "Spend a turn to thread the last finished row. That row and all below it are safe for good, but you'll draw {handful} fewer tokens."
      </p>
      <h3>"Keys"</h3>
      <p>
        <kbd>"1"</kbd>" to "<kbd>"9"</kbd>" knit in that column. "
        <kbd>"Tab"</kbd>" reaches the stitches to darn."
      </p>
      <shortcuts.Sheet commands={keys.listed}/>
    </div>
  </div>
}
