import ./content/cupboard
import ./views/china { WholePlate }

view Page() {
  <main class="flow narrow">
    <h1>"Break It for the Mosaic"</h1>
    <svg id="plate" viewBox="-1200 -1200 2400 2400" role="img" aria-label="The Picnic plate">
      <WholePlate plate={cupboard.picnic} place={:bench}/>
    </svg>
  </main>
}
