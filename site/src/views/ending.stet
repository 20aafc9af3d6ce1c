// This takes the place of the controls when a game is over.
import ../play
import ./stars { StarRow }

pub view Ending() {
  <div class="ending">
    <p class="award"><StarRow earned={play.game.stars()}/></p>
    <h2>
      if play.game.is_complete() { "Finished!" } else { "Out of plates" }
    </h2>
    <button
      class="primary"
      autofocus
      on.click={
        play.start_over()
        Window.focus("go")
      }
    >
      "Try again"
    </button>
  </div>
}
