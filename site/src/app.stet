import ./content/regatta { mosaic }
import ./play
import ./views/bench { Bench }
import ./views/controls { Controls }
import ./views/ending { Ending }
import ./views/maker { Maker }
import ./views/shelf { Shelf }
import ./views/wall { Wall }
import ./views/yard { Yard }

view Page() {
  <div class="workshop dark">
    <header>
      <h1>"Break It " <em>"for the Mosaic"</em></h1>
      <button class="ghost" on.click={play.start_over()}>"Start over"</button>
    </header>
    <main>
      <div class="yard-area"><Yard/></div>
      <div class="bench-area"><Bench/></div>
      <div class="hand-area">
        <Shelf/>
        if play.game.is_over() { <Ending/> } else { <Controls/> }
      </div>
      <div class="wall-area">
        <Wall title="Regatta" picture={mosaic.picture} fitter={play.game.fitter}/>
      </div>
      <div class="maker-area"><Maker title="Regatta" brief={mosaic.brief}/></div>
    </main>
  </div>
}
