import icons { Icon }
import widgets/tabs
import ../content/puzzle { Puzzle }
import ../content/series { Mosaic }
import ../play
import ../record
import ../sound
import ./help { Help }
import ./stars { StarRow, StarTotal }

type Choice = mosaic(Mosaic) | commissions

fn choice_of(puzzle: Puzzle) -> Choice {
  if puzzle is :mosaic(mosaic) { :mosaic(mosaic) } else { :commissions }
}

fn choose(choice: Choice) {
  if choice == choice_of(play.puzzle) { return }
  match choice {
    :mosaic(mosaic) => play.turn_to(:mosaic(mosaic))
    :commissions => play.turn_to(:commission(record.last_commission))
  }
}

pub view Masthead() {
  var shows_help = false
  live total = play.commission_stars()

  <header class="masthead">
    <h1>"Break It " <em>"for the Mosaic"</em></h1>
    <tabs.Tabs
      id="mosaics"
      class="choices"
      aria-label="Mosaics"
      items={Mosaic.all.map(mosaic => Choice.mosaic(mosaic)) + [Choice.commissions]}
      selected={choice_of(play.puzzle)}
      on.select={choose(value)}
    >
      view label(choice) {
        <span class="choice">
          match choice {
            :mosaic(mosaic) => {
              <span class="choice-title">{mosaic.title}</span>
              <small><StarRow earned={play.best_stars(:mosaic(mosaic))}/></small>
            }
            :commissions => {
              <span class="choice-title full">"Commissions"</span>
              <span class="choice-title short" aria-hidden="true">"More"</span>
              <small><StarTotal earned={@total}/></small>
            }
          }
        </span>
      }
    </tabs.Tabs>
    <div class="tools">
      <button class="ghost" aria-label="Start over" on.click={play.start_over()}>
        <Icon name={icons.rotate_ccw}/><span class="wide-only">"Start over"</span>
      </button>
      <button
        class="ghost icon"
        aria-label={if sound.is_muted { "Turn sound on" } else { "Turn sound off" }}
        on.click={sound.toggle()}
      >
        <Icon name={if sound.is_muted { icons.volume_x } else { icons.volume_2 }}/>
      </button>
      <button class="ghost icon" aria-label="How to play" on.click={@shows_help = true}>
        <Icon name={icons.circle_question_mark}/>
      </button>
    </div>
  </header>
  if @shows_help { <Help on.close={@shows_help = false}/> }
}
