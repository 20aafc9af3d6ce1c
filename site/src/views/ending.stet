// This takes the place of the controls when a game is over.
import ../content/series { Mosaic }
import ../play
import ./stars { StarRow }

fn begin(mosaic: Mosaic) {
  play.turn_to(mosaic)
  Window.focus("go")
}

pub view Ending() {
  <div class="ending">
    <p class="award"><StarRow earned={play.game.stars()}/></p>
    <h2>
      if play.game.is_complete() { "Finished!" } else { "Out of plates" }
    </h2>
    if play.game.is_complete() and play.mosaic.next() is some(next) {
      <button class="primary" autofocus on.click={begin(next)}>"On to the {next.title}"</button>
      <button on.click={begin(play.mosaic)}>"Try again"</button>
    } else {
      <button class="primary" autofocus on.click={begin(play.mosaic)}>"Try again"</button>
    }
  </div>
}
