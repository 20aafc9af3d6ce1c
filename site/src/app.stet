import ./content/regatta { mosaic }
import ./rules/game { Game }
import ./views/wall { Wall }

var game = Game(mosaic.commission)

view Page() {
  <main class="flow narrow dark">
    <h1>"Break It for the Mosaic"</h1>
    <Wall title="Regatta" picture={mosaic.picture} fitter={@game.fitter}/>
  </main>
}
