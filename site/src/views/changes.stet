// What can change on the way, and the notice that her route has changed.
import icons { Icon }
import locale
import ../rules/journey { Delay }
import ../state
import ./walking { WalkingQuestion }

const delay_step = 5

pub view Changes() {
  live delay = state.progress.delay
  live shorter = Delay.of(@delay - delay_step)
  live longer = Delay.of(@delay + delay_step)

  <section class="changes panel stack">
    <div>
      <h2>"Has anything changed?"</h2>
      <small class="muted">"Your route is planned again from your last report."</small>
    </div>
    <div class="row">
      <b class="delay" role="status">
        if @delay == 0 {
          "Your next flight is on time"
        } else {
          "Your next flight is {@delay} min late"
        }
      </b>
      <button
        class="end"
        aria-label="Shorten the delay"
        disabled={@shorter is none}
        on.click={state.set_delay(@shorter else return)}
      >
        "−{delay_step}"
      </button>
      <button
        aria-label="Add to the delay"
        disabled={@longer is none}
        on.click={state.set_delay(@longer else return)}
      >
        "+{delay_step}"
      </button>
    </div>
    <WalkingQuestion walking={state.trip.walking} on.answer={state.set_walking(value)}/>
  </section>
}

// She may have read ahead or set off, so she's told whenever one stop is swapped for another.
pub view Rerouted() {
  live added = state.stops_ahead.filter(name => not state.stops_expected.has(name))
  live dropped = state.stops_expected.filter(name => not state.stops_ahead.has(name))

  if not state.is_missed and not @added.is_empty() and not @dropped.is_empty() {
    <p class="rerouted" role="status">
      <Icon name={icons.route}/>
      "New route: use {locale.list(@added)} instead of {locale.list(@dropped)}."
    </p>
  }
}
