// The questions that are asked before she sets off.
import icons { Icon }
import ../airport/flights { Inbound, Onward }
import ../rules/clock
import ../rules/guide { Verdict, verdict_for }
import ../rules/journey { longest_layover, shortest_layover }
import ../rules/trip { BagTag }
import ../state
import ./choice { Choice, Question }
import ./time_slider { Thresholds, TimeSlider }
import ./walking { WalkingQuestion }

table origin_hint(flight: Inbound) -> Str {
  :inverlay  => "Domestic"
  :nordhavn  => "Abroad, trusted security"
  :san_telmo => "Abroad, needs rescreening"
}

table bag_answer(tag: BagTag) -> (Str, Str) {
  :tagged_through => ("All the way", "To my last stop")
  :tagged_here    => ("Only Halcyon", "The tag says HCY")
  :no_bags        => ("No bags", "Hand luggage only")
}

pub view Questions() {
  <form class="panel" aria-label="Your connection" on.submit={state.set_off()}>
    <Flights/>
    <Belongings/>
    <WalkingQuestion
      walking={state.trip.walking}
      on.answer={state.answer(it => it.trip.walking = value)}
    />
    <Schedule/>
  </form>
}

view Flights() {
  <Question title="Where did you come from?">
    for flight in Inbound.all {
      <Choice
        group="inbound"
        label={flight.city}
        hint={origin_hint(flight)}
        is_chosen={state.trip.inbound == flight}
        on.choose={state.answer(it => it.trip.inbound = flight)}
      />
    }
  </Question>
  <Question title="Where are you flying next?">
    for flight in Onward.all {
      <Choice
        group="onward"
        label={flight.city}
        hint={if flight.goes_abroad() { "Abroad" } else { "Domestic" }}
        is_chosen={state.trip.onward == flight}
        on.choose={state.answer(it => it.trip.onward = flight)}
      />
    }
  </Question>
}

view Belongings() {
  <Question title="Where are your bags tagged to?">
    for tag in [BagTag.tagged_through, BagTag.tagged_here, BagTag.no_bags] {
      (label, hint) = bag_answer(tag)
      <Choice
        group="bags"
        label={label}
        hint={hint}
        is_chosen={state.trip.bags == tag}
        on.choose={state.answer(it => it.trip.bags = tag)}
      />
    }
  </Question>
  <Question title="Do you have your next boarding pass?">
    <Choice
      group="pass"
      label="I have it"
      icon={icons.ticket_check}
      is_chosen={state.trip.has_pass}
      on.choose={state.answer(it => it.trip.has_pass = true)}
    />
    <Choice
      group="pass"
      label="Not yet"
      icon={icons.ticket_x}
      is_chosen={not state.trip.has_pass}
      on.choose={state.answer(it => it.trip.has_pass = false)}
    />
  </Question>
}

view Schedule() {
  live layover = state.progress.answers.layover
  live needs = state.guide.needs(state.trip.on_landing())
  live track = List.filled_by(
    longest_layover - shortest_layover + 1,
    i => verdict_for(@needs, shortest_layover + i),
  )
  live limits: List<(Verdict, Text)> = match @needs {
    some(least) => [
      (:unlikely, "from {least.shortest} min"),
      (:tight, "from {least.usual} min"),
      (:comfortable, "from {least.longest} min"),
    ]
    none => []
  }

  // A half-typed time stays in the field, and the last whole one stays in force.
  var landing = state.progress.time(0)

  live is_landing_valid = clock.parse(@landing) is not none

  // Another tab may change the time, or save first so that hers is dropped.
  fn show_saved_landing() {
    if clock.parse(@landing) != state.progress.answers.lands_at {
      @landing = state.progress.time(0)
    }
  }

  task follow_landing {
    restart on state.progress.answers.lands_at

    show_saved_landing()
  }

  fn save_landing() {
    lands_at = clock.parse(@landing) else return
    state.answer(it => it.lands_at = lands_at)
    show_saved_landing()
  }

  <div class="schedule">
    <div class="times">
      <label>
        "Landed at"
        <input
          inputmode="numeric"
          autocomplete="off"
          aria-invalid={not @is_landing_valid}
          value={edit @landing}
          on.input={save_landing()}
        />
      </label>
      <p><b>"{@layover} min"</b> " between flights"</p>
    </div>
    if not @is_landing_valid {
      <small class="danger" role="alert">"Use the 24-hour clock, as in 14:00."</small>
    }
    <TimeSlider
      label="Minutes between flights"
      first={shortest_layover}
      track={@track}
      chosen={@layover}
      spoken="{@layover} minutes"
      on.slide={state.answer(it => it.layover = value)}
    />
    <Thresholds limits={@limits}/>
  </div>
  <button class="primary go" disabled={not @is_landing_valid}>
    "Guide me through"<Icon name={icons.arrow_right}/>
  </button>
}
