// The label under the mosaic, where its maker keeps count and gives advice.
import ../play
import ./stars { StarRow }

pub view Maker() {
  <header>
    <h2>{play.puzzle.title()}</h2>
    if play.puzzle is :commission(_) {
      <p class="best"><StarRow earned={play.best_stars(play.puzzle)}/></p>
    }
    <p class="tally">"{play.game.fitter.filled()} of {play.game.fitter.gaps.size} gaps filled"</p>
  </header>
  <p class="remark" role="status">{play.remark}</p>
}
