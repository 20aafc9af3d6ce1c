// The ways to choose a commission.
import icons { Icon }
import ../content/commissions/order { Number, last_number, number_in }
import ../play

pub view Finder(number: Number) {
  var typed = ""
  var is_refused = false

  task start_afresh {
    restart on number

    @typed = ""
    @is_refused = false
  }

  fn go_to_typed() {
    chosen = number_in(@typed.trim())
    @is_refused = chosen is none
    if chosen is some(next) {
      @typed = ""
      play.turn_to(:commission(next))
    }
  }

  <form class="finder" aria-label="Choose a commission" on.submit={go_to_typed()}>
    <p class="refusal" id="refusal" role="alert">
      if @is_refused { "Commissions run from 1 to {last_number}." }
    </p>
    <Step label="Previous commission" to={Number.of(number - 1)}>
      <Icon name={icons.chevron_left}/>
    </Step>
    <input
      aria-label="Commission number"
      aria-describedby="refusal"
      aria-invalid={@is_refused}
      inputmode="numeric"
      autocomplete="off"
      placeholder="No."
      value={edit @typed}
      on.input={@is_refused = false}
    />
    <button>"Go"</button>
    <Step label="Next commission" to={Number.of(number + 1)}>
      <Icon name={icons.chevron_right}/>
    </Step>
  </form>
}

view Step(label: Str, to: Number?, children: view()) {
  <button
    type="button"
    class="icon"
    aria-label={label}
    disabled={to is none}
    on.click={if to is some(next) { play.turn_to(:commission(next)) }}
  >
    children()
  </button>
}
