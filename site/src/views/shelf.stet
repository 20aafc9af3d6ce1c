// The plates that are left, as a button for each pile.
import ../play
import ./china { WholePlate }

pub view Shelf() {
  <div class="shelf" role="group" aria-label="Plates">
    for index, pile in play.game.piles key index {
      left = play.game.left_in(index)
      <button
        class="plain pile"
        aria-label="{pile.plate.name}, {left} left"
        aria-pressed={index == play.pile}
        disabled={left == 0}
        on.click={play.take_plate(index)}
      >
        <svg viewBox="-1100 -1050 2200 1650" aria-hidden="true">
          if left == 0 { <ellipse class="dust" rx="980" ry="490"/> }
          for level in 0..left {
            <g transform="translate(0 {-250 * level}) scale(1 0.5)">
              <WholePlate plate={pile.plate} place={:shelf} number={10 * index + level}/>
            </g>
          }
        </svg>
        <span>{pile.plate.name}</span>
        <small>"{left} left"</small>
      </button>
    }
  </div>
}
