// The label under the mosaic, where its maker keeps count and gives advice.
import ../play
import ../record
import ../words
import ./stars { StarRow }

pub view Maker() {
  live remark = if play.game.is_over() {
    words.verdict(play.game, play.is_helped)
  } else if play.phase == :settled and play.wreck is some(wreck) {
    words.report(wreck, play.pile)
  } else if record.was_shown_how(play.puzzle) and not play.game.chalk_on(play.pile).is_empty() {
    suggestion = words.suggestion(play.game.piles[play.pile].makers_toss)
    if play.will_break { suggestion } else { "That misses the stone. {suggestion}" }
  } else if not play.will_break {
    "That misses the stone, and lands whole in the straw. Bring the reach nearer to dead center."
  } else {
    words.hint(play.game, play.pile) else play.design.brief
  }

  <header>
    <h2>{play.puzzle.title()}</h2>
    if play.puzzle is :commission(_) {
      <p class="best"><StarRow earned={play.best_stars(play.puzzle)}/></p>
    }
    <p class="tally">"{play.game.fitter.filled()} of {play.game.fitter.gaps.size} gaps filled"</p>
  </header>
  <p class="remark" role="status">{@remark}</p>
}
