// What can change on the way, and the notice that her route has changed.
import icons { Icon }
import locale
import ../rules/journey { Delay, longest_delay }
import ../state
import ./minutes_field { MinutesField, minutes_entry }
import ./walking { WalkingQuestion }

const delay_step = 5

pub view Changes() {
  <section class="changes panel stack">
    <div>
      <h2>"Has anything changed?"</h2>
      <small class="muted">"Your route is planned again from your last report."</small>
    </div>
    <DelayQuestion/>
    <WalkingQuestion walking={state.trip.walking} on.answer={state.set_walking(value)}/>
  </section>
}

view DelayQuestion() {
  live delay = state.progress.delay
  live entry = minutes_entry(:delay, @delay)

  // A step goes from the delay that counts, and replaces whatever she has typed.
  fn step_to(minutes: Delay) {
    state.set_delay(minutes)
    @entry.reset()
  }

  <MinutesField entry={@entry} on.set={state.set_delay(value)}>
    <b class="delay" role="status">
      if @delay == 0 {
        "Your next flight is on time"
      } else {
        "Your next flight is {@delay} min late"
      }
    </b>
    <button
      type="button"
      aria-label="Shorten the delay"
      disabled={@delay == 0}
      on.click={step_to(max(@delay - delay_step, 0))}
    >
      "−{delay_step}"
    </button>
    <button
      type="button"
      aria-label="Add to the delay"
      disabled={@delay == longest_delay}
      on.click={step_to(min(@delay + delay_step, longest_delay))}
    >
      "+{delay_step}"
    </button>
  </MinutesField>
}

// She may have read ahead or set off, so she's told whenever one stop is swapped for another.
pub view Rerouted() {
  live added = state.stops_ahead.filter(name => not state.stops_expected.has(name))
  live dropped = state.stops_expected.filter(name => not state.stops_ahead.has(name))

  if not state.is_missed and not @added.is_empty() and not @dropped.is_empty() {
    <p class="rerouted" role="status">
      <Icon name={icons.route}/>
      "New route: use {locale.list(@added)} instead of {locale.list(@dropped)}."
    </p>
  }
}
