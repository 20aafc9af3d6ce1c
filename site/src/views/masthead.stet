import icons { Icon }
import widgets/tabs
import ../content/series { Mosaic }
import ../play
import ../sound
import ./help { Help }
import ./stars { StarRow }

pub view Masthead() {
  var shows_help = false

  <header>
    <h1>"Break It " <em>"for the Mosaic"</em></h1>
    <tabs.Tabs
      id="mosaics"
      class="choices"
      aria-label="Mosaics"
      items={Mosaic.all}
      selected={play.mosaic}
      on.select={if value != play.mosaic { play.turn_to(value) }}
    >
      view label(mosaic) {
        <span class="choice">
          <span class="choice-title">{mosaic.title}</span>
          <small><StarRow earned={play.best_stars(mosaic)}/></small>
        </span>
      }
    </tabs.Tabs>
    <div class="tools">
      <button class="ghost" aria-label="Start over" on.click={play.start_over()}>
        <Icon name={icons.rotate_ccw}/><span class="wide-only">"Start over"</span>
      </button>
      <button
        class="ghost icon"
        aria-label={if sound.is_muted { "Turn sound on" } else { "Turn sound off" }}
        on.click={sound.toggle()}
      >
        <Icon name={if sound.is_muted { icons.volume_x } else { icons.volume_2 }}/>
      </button>
      <button class="ghost icon" aria-label="How to play" on.click={@shows_help = true}>
        <Icon name={icons.circle_question_mark}/>
      </button>
    </div>
  </header>
  if @shows_help { <Help on.close={@shows_help = false}/> }
}
