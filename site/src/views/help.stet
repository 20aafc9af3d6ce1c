import widgets/dialog
import ../content/commissions/order { last_number }
import ../rules/fitter { least_overlap }
import ../rules/replacement { least_gain }

pub view Help(on.close) {
  <dialog.Dialog class="help" aria-label="How to play" on.close={on.close()}>
    // Otherwise the button would get the focus, and a short screen would scroll down to it.
    <h2 tabindex="-1" autofocus>"How to play"</h2>
    <p>
      "The dotted chalk on a plate outlines the shards that the mosaic needs. "
      "Work out where one blow would crack it along those lines, and bring the blue mark there. "
      "On a second try, a dark dot shows where the last plate struck."
    </p>
    <dl>
      <dt>"Height"</dt>
      <dd>
        "Drag the arc up or down. A higher toss starts more cracks, and gives the spin longer to work."
      </dd>
      <dt>"Reach"</dt>
      <dd>"Drag the arc left or right, to strike nearer the plate's rim or its middle."</dd>
      <dt>"Spin"</dt>
      <dd>"Drag round the large plate, to choose which side comes down on the stone."</dd>
      <dt>"Flaws"</dt>
      <dd>"Cracks bend toward the ringed chips in the glaze, and stop at earlier cracks."</dd>
      <dt>"Fitting"</dt>
      <dd>
        "A shard fits if its main color is the gap's, and their shapes are at least "
        "{(100.0 * least_overlap).round()}% alike. Shards move over for each other if that fills more gaps. "
        "A shard that would be left over replaces a rougher one, if it fits that gap at least "
        "{(100.0 * least_gain).round()} percentage points more closely."
      </dd>
      <dt>"Stars"</dt>
      <dd>
        "One for filling half the gaps, two for all of them, and three if you needed no spare plate."
      </dd>
      <dt>"Commissions"</dt>
      <dd>
        "The last tab has {last_number} more mosaics. Step through them or type a number. Each is the "
        "same for everyone, so you can send its address to a friend. If you run out of plates, "
        "“Show me how” gives you the maker's tosses, but costs that commission's third star."
      </dd>
    </dl>
    <button class="primary" on.click={on.close()}>"Back to the plates"</button>
  </dialog.Dialog>
}
