// Asks what time she finished a stop or was at a place, and first shows what that time would mean.
import icons { Icon }
import ../rules/clock
import ../rules/guide { Needs, Verdict, verdict_for }
import ../rules/journey { Minute, last_minute }
import ../rules/deadlines { total_minutes }
import ../rules/stages { Stage }
import ../state
import ../words/directions
import ../words/stop_names
import ../words/verdicts
import ./time_slider { Thresholds, TimeSlider }

// The slider runs this far past her last chance, so that she can see what lies beyond it.
const overrun_minutes = 8

// `briskly` is her last chance at this stop if she then walks briskly.
pub view ReportForm(stage: Stage, briskly: Int?) {
  live needs = stage.needs_after(state.planner, state.standing)

  <section class="report panel">
    <h2>"Reporting: {stop_names.name(stage)}"</h2>
    if stage.queue is not none and verdict_for(@needs, state.progress.left()) == :missed {
      <b class="hopeless missed" role="status">
        if briskly is some(minute) and minute >= state.progress.now() {
          "At your pace, no time at this stop could save your flight. "
          {verdicts.until_briskly(state.progress.time(minute))}
        } else {
          "No time at this stop could save your flight."
        }
      </b>
    }
    <TimeForm stage={stage}/>
  </section>
}

// Both forms can be on the page at once, so each has its own names.
table Asking | title: Str             | question: Str                             | field: HtmlName | preview: HtmlName {
  stop       | "Report the time"      | "When you've done that, what's the time?" | "time"          | "preview"
  place      | "Report where you are" | "What's the time there?"                  | "place-time"    | "place-preview"
}

pub view TimeForm(stage: Stage) {
  live asking: Asking = if stage.is_place { :place } else { :stop }
  live now = state.progress.now()
  live departure = state.progress.departure()
  live needs = stage.needs_after(state.planner, state.standing)
  live expected = @now + total_minutes(stage.legs(), state.trip, :usual)

  // Any queue has a forecast, even once it's missed, since she may have run.
  live is_queue = stage.queue is not none

  // Until she touches it, the field follows the time that the usual queue would give.
  var typed: Text? = none
  live offered = min(@expected, last_minute)
  live text = @typed else state.progress.time(@offered)
  live entered =
    clock.parse(@text).map(time => clock.since_landing(state.progress.answers.lands_at, time))
  live minute: Minute? = if @entered is some(at) and at >= @now { Minute.of(at) } else { none }

  fn choose(at: Int) { @typed = state.progress.time(at.clamp(@now, last_minute)) }

  <form aria-label={@asking.title} on.submit={state.report(stage, @minute else return)}>
    <ClockField
      asking={@asking}
      text={@text}
      is_valid={@minute is not none}
      on.enter={@typed = value}
      on.nudge={choose((@minute else @offered) + value)}
    />
    <p id={@asking.preview} aria-live="polite">
      if @minute is some(at) {
        verdict = verdict_for(@needs, @departure - at)
        "{against_usual(at - @expected)} "
        if @is_queue or stage.is_place {
          <b class={verdict.name}>"{outcome(stage, @needs, verdict)}."</b>
        }
      } else if @entered is none {
        <b class="missed">"Use the 24-hour clock, as in {state.progress.time(@offered)}."</b>
      } else {
        <b class="missed">"It can't be earlier than {state.progress.time(@now)}."</b>
      }
    </p>
    if @is_queue and @needs is some(needs) {
      <Outcomes
        needs={needs}
        expected={@expected}
        chosen={@minute else @offered}
        on.slide={choose(value)}
      />
    }
    <button class="go" class.primary={not stage.is_place} disabled={@minute is none}>
      if stage.stop() is some(stop) {
        {directions.done(stop.purpose)}
      } else if stage.is_place {
        "I'm here"
      } else {
        "I'm at the desk"
      }
    </button>
  </form>
}

view ClockField(asking: Asking, text: Text, is_valid: Bool, on.enter: Text, on.nudge: Int) {
  live there = if asking == :place { " there" } else { "" }

  <label for={asking.field}>{asking.question}</label>
  <div class="clock">
    <button type="button" aria-label="A minute earlier{@there}" on.click={on.nudge(-1)}>
      <Icon name={icons.minus}/>
    </button>
    <input
      id={asking.field}
      inputmode="numeric"
      autocomplete="off"
      aria-describedby={asking.preview}
      aria-invalid={not is_valid}
      value={text}
      on.input={on.enter(value)}
    />
    <button type="button" aria-label="A minute later{@there}" on.click={on.nudge(1)}>
      <Icon name={icons.plus}/>
    </button>
  </div>
}

// Every minute that she might report, with the verdict that it would bring.
view Outcomes(needs: Needs, expected: Int, chosen: Int, on.slide: Int) {
  live now = state.progress.now()
  live departure = state.progress.departure()
  live last = max(@departure - needs.shortest, expected) + overrun_minutes
  live track = List.filled_by(@last - @now + 1, i => needs.verdict(@departure - @now - i))
  live limits: List<(Verdict, Text)> = [
    (:comfortable, "if done by {state.progress.time(@departure - needs.longest)}"),
    (:tight, "if done by {state.progress.time(@departure - needs.usual)}"),
    (:unlikely, "if done by {state.progress.time(@departure - needs.shortest)}"),
  ]

  <TimeSlider
    label="Slide to the time"
    first={@now}
    track={@track}
    chosen={min(chosen, @last)}
    spoken={state.progress.time(chosen)}
    on.slide={on.slide(value)}
  />
  <Thresholds limits={@limits.filter(((verdict, _)) => @track.has(verdict))}/>
}

fn against_usual(minutes_over: Int) -> Text {
  if minutes_over == 0 { return "That's the usual time." }
  direction = if minutes_over > 0 { "slower" } else { "quicker" }
  "That's {minutes_over.abs()} min {direction} than usual."
}

fn outcome(stage: Stage, needs: Needs?, verdict: Verdict) -> Text {
  if needs is none { return "No open way to your gate from there" }
  if stage.stop() == :gate and verdict != :missed { "In time" } else { verdicts.title(verdict) }
}
