// What can change on the way, and the notice that her route has changed.
import icons { Icon }
import locale
import ../rules/journey { Delay, longest_delay }
import ../state
import ./not_set_notice { NotSetNotice }
import ./walking { WalkingQuestion }

const delay_step = 5

pub view Changes() {
  <section class="changes panel stack">
    <div>
      <h2>"Has anything changed?"</h2>
      <small class="muted">"Your route is planned again from your last report."</small>
    </div>
    <DelayQuestion/>
    <WalkingQuestion walking={state.trip.walking} on.answer={state.set_walking(value)}/>
  </section>
}

view DelayQuestion() {
  live delay = state.progress.delay

  // Until she types, the field follows the delay. It shows no 0, which could turn her 3 into 30.
  var typed: Text? = none
  live text = @typed else if @delay == 0 { "" } else { "{@delay}" }
  var is_refused = false
  live is_unset = if @text.is_blank() { @delay != 0 } else { parse_delay(@text) != @delay }

  fn set_delay(minutes: Delay) {
    state.set_delay(minutes)
    @typed = none
    @is_refused = false
  }

  fn confirm() {
    entered = @typed else return
    if parse_delay(entered) is some(minutes) { set_delay(minutes) } else { @is_refused = true }
  }

  <form aria-label="Delay" on.submit={confirm()}>
    <b class="delay" role="status">
      if @delay == 0 {
        "Your next flight is on time"
      } else {
        "Your next flight is {@delay} min late"
      }
    </b>
    <button
      type="button"
      aria-label="Shorten the delay"
      disabled={@delay == 0}
      on.click={set_delay(max(@delay - delay_step, 0))}
    >
      "−{delay_step}"
    </button>
    <button
      type="button"
      aria-label="Add to the delay"
      disabled={@delay == longest_delay}
      on.click={set_delay(min(@delay + delay_step, longest_delay))}
    >
      "+{delay_step}"
    </button>
    <label for="delay">"Delay in minutes"</label>
    <input
      id="delay"
      inputmode="numeric"
      enterkeyhint="done"
      autocomplete="off"
      placeholder="0–{longest_delay}"
      aria-describedby={if @is_refused { "refusal" } else { "delay-unset" }}
      aria-invalid={@is_refused}
      value={@text}
      on.input={
        @typed = value
        @is_refused = false
      }
    />
    <button aria-label="Set the delay">"Set"</button>
    if @is_refused {
      <small id="refusal" class="danger" role="alert">
        "Type a whole number of minutes from 0 to {longest_delay}."
      </small>
    } else {
      <NotSetNotice id="delay-unset" is_shown={@is_unset}/>
    }
  </form>
}

fn parse_delay(text: Str) -> Delay? { Delay.of(try text.trim().parse_digits(10)) }

// She may have read ahead or set off, so she's told whenever one stop is swapped for another.
pub view Rerouted() {
  live added = state.stops_ahead.filter(name => not state.stops_expected.has(name))
  live dropped = state.stops_expected.filter(name => not state.stops_ahead.has(name))

  if not state.is_missed and not @added.is_empty() and not @dropped.is_empty() {
    <p class="rerouted" role="status">
      <Icon name={icons.route}/>
      "New route: use {locale.list(@added)} instead of {locale.list(@dropped)}."
    </p>
  }
}
