// Where she tells us what she finds on the way, and can take it back.
import ../airport/links { Link }
import ../rules/conditions { WaitMinutes, can_shut, longest_wait, takes_wait }
import ../state
import ../words/ways
import ./not_set_notice { NotSetNotice }
import ./whereabouts { Whereabouts }

pub view Findings() {
  // This doesn't follow the advice, or her next entry could land on a queue that she never meant.
  var chosen: Link? = none

  // The focus comes here when the button that she pressed is removed.
  <section class="findings panel" tabindex="-1" aria-labelledby="findings-title">
    <h2 id="findings-title">"What have you found?"</h2>
    <label>
      "A posted wait, or a way that's shut"
      <select value={edit @chosen}>
        <option value="">"Choose a queue, lift or shuttle"</option>
        for link in Link.all.filter(can_shut).sorted_by(ways.name) {
          <option value={link.name}>{ways.name(link)}</option>
        }
      </select>
    </label>
    if @chosen is some(link) {
      if takes_wait(link) { <WaitQuestion key={link} link={link}/> }
      <label class="switch">
        <input
          type="checkbox"
          role="switch"
          checked={state.trip.conditions.is_shut(link)}
          on.change={state.set_shut(link, checked)}
        />
        "It's shut"
      </label>
    }
    <Entered/>
    if state.options is some(options) {
      <Whereabouts key={state.progress.reports} options={options}/>
    }
  </section>
}

view WaitQuestion(link: Link) {
  live wait = state.trip.conditions.wait_at(link)

  // Until she types, the field follows the wait.
  var typed: Text? = none
  live text = @typed else @wait.map(minutes => "{minutes}") else ""
  var is_refused = false
  live is_unset = if @wait is none { not @text.is_blank() } else { parse_wait(@text) != @wait }

  fn confirm() {
    entered = parse_wait(@typed else return)
    @is_refused = entered is none
    if @is_refused { return }
    state.set_wait(link, entered)
    @typed = none
  }

  <form aria-label="Posted wait" on.submit={confirm()}>
    <label for="wait">"Wait in minutes"</label>
    <input
      id="wait"
      inputmode="numeric"
      enterkeyhint="done"
      autocomplete="off"
      placeholder="0–{longest_wait}"
      aria-describedby={if @is_refused { "wait-refusal" } else { "wait-unset" }}
      aria-invalid={@is_refused}
      value={@text}
      on.input={
        @typed = value
        @is_refused = false
      }
    />
    <button aria-label="Set the wait">"Set"</button>
    if @is_refused {
      <small id="wait-refusal" class="danger" role="alert">
        "Type a whole number of minutes from 0 to {longest_wait}."
      </small>
    } else {
      <NotSetNotice id="wait-unset" is_shown={@is_unset}/>
    }
  </form>
}

fn parse_wait(text: Str) -> WaitMinutes? { WaitMinutes.of(try text.trim().parse_digits(10)) }

view Entered() {
  <ul aria-label="Your waits and closures" aria-live="polite">
    for link in Link.all {
      if state.trip.conditions.wait_at(link) is some(wait) {
        <li>
          <span>"{ways.name(link)}: " <b>"{wait} min wait"</b></span>
          <button
            aria-label="Remove the wait: {ways.name(link)}"
            on.click={state.set_wait(link, none)}
          >
            "Remove"
          </button>
        </li>
      }
      if state.trip.conditions.is_shut(link) {
        <li>
          <span>"{ways.name(link)}: " <b>"shut"</b></span>
          <button aria-label="Open again: {ways.name(link)}" on.click={state.set_shut(link, false)}>
            "Open again"
          </button>
        </li>
      }
    }
  </ul>
}
