// This takes the place of the controls when a game is over.
import ../content/puzzle { Puzzle }
import ../play
import ../record
import ./stars { StarRow }

// If that game is over too, the focus stays off its buttons, where one more Enter could clear it.
fn go_on_to(next: Puzzle) {
  play.turn_to(next)
  Window.focus(if play.game.is_over() { "outcome" } else { "go" })
}

fn try_again() {
  play.try_again()
  Window.focus("go")
}

pub view Ending() {
  // Someone who's looking through the mosaics by their tabs keeps the focus there.
  live takes_focus = not play.is_as_resumed

  <div class="ending">
    <p class="award"><StarRow earned={play.game.stars_earned(play.is_helped)}/></p>
    <h2 id="outcome" tabindex="-1">
      if play.game.is_complete() { "Finished!" } else { "Out of plates" }
    </h2>
    if play.game.is_complete() and play.puzzle.next(record.last_commission) is some(next) {
      <button class="primary" autofocus={@takes_focus} on.click={go_on_to(next)}>
        if play.puzzle is :mosaic(_) and next is :commission(_) {
          "On to the commissions"
        } else {
          "On to {next.mention()}"
        }
      </button>
      <button on.click={try_again()}>"Try again"</button>
    } else {
      <button class="primary" autofocus={@takes_focus} on.click={try_again()}>"Try again"</button>
    }
    if not play.game.is_complete()
        and play.puzzle is :commission(number)
        and not record.was_shown_how(play.puzzle) {
      <button on.click={play.show_me_how(number)}>"Show me how"</button>
    }
  </div>
}
