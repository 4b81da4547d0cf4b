// Where she tells us what she finds on the way, and can take it back.
import ../airport/links { Link }
import ../rules/conditions { can_shut, takes_wait }
import ../state
import ../words/ways
import ./minutes_field { MinutesField, minutes_entry }
import ./whereabouts { Whereabouts }

pub view Findings() {
  // This doesn't follow the advice, or her next entry could land on a queue that she never meant.
  var chosen: Link? = none

  // The focus comes here when the button that she pressed is removed.
  <section class="findings panel" tabindex="-1" aria-labelledby="findings-title">
    <h2 id="findings-title">"What have you found?"</h2>
    <label>
      "A posted wait, or a way that's shut"
      <select value={edit @chosen}>
        <option value="">"Choose a queue, lift or shuttle"</option>
        for link in Link.all.filter(can_shut).sorted_by(ways.name) {
          <option value={link.name}>{ways.name(link)}</option>
        }
      </select>
    </label>
    if @chosen is some(link) {
      if takes_wait(link) { <WaitQuestion key={link} link={link}/> }
      <label class="switch">
        <input
          type="checkbox"
          role="switch"
          checked={state.trip.conditions.is_shut(link)}
          on.change={state.set_shut(link, checked)}
        />
        "It's shut"
      </label>
    }
    <Entered/>
    if state.options is some(options) {
      <Whereabouts key={state.progress.reports} options={options}/>
    }
  </section>
}

view WaitQuestion(link: Link) {
  live entry = minutes_entry(:wait, state.trip.conditions.wait_at(link))

  <MinutesField entry={@entry} on.set={state.set_wait(link, value)}/>
}

view Entered() {
  <ul aria-label="Your waits and closures" aria-live="polite">
    for link in Link.all {
      if state.trip.conditions.wait_at(link) is some(wait) {
        <li>
          <span>"{ways.name(link)}: " <b>"{wait} min wait"</b></span>
          <button
            aria-label="Remove the wait: {ways.name(link)}"
            on.click={state.set_wait(link, none)}
          >
            "Remove"
          </button>
        </li>
      }
      if state.trip.conditions.is_shut(link) {
        <li>
          <span>"{ways.name(link)}: " <b>"shut"</b></span>
          <button aria-label="Open again: {ways.name(link)}" on.click={state.set_shut(link, false)}>
            "Open again"
          </button>
        </li>
      }
    }
  </ul>
}
