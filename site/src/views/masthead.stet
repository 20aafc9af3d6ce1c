import icons { Icon }
import widgets/tabs
import ../content/series { Mosaic }
import ../play
import ../record
import ./stars { StarRow }

pub view Masthead() {
  <header>
    <h1>"Break It " <em>"for the Mosaic"</em></h1>
    <tabs.Tabs
      id="mosaics"
      class="choices"
      aria-label="Mosaics"
      items={Mosaic.all}
      selected={play.mosaic}
      on.select={if value != play.mosaic { play.start(value) }}
    >
      view label(mosaic) {
        <span class="choice">
          <span class="choice-title">{mosaic.title}</span>
          <small><StarRow earned={record.best(mosaic)}/></small>
        </span>
      }
    </tabs.Tabs>
    <div class="tools">
      <button class="ghost" on.click={play.start(play.mosaic)}>
        <Icon name={icons.rotate_ccw}/>"Start over"
      </button>
    </div>
  </header>
}
