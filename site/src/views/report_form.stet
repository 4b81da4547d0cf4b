// Asks what time she finished a stop or was at a place, and first shows what that time would mean.
import icons { Icon }
import ../rules/clock
import ../rules/guide { Needs, Verdict, verdict_for }
import ../rules/journey { Minute, last_minute }
import ../rules/deadlines { total_minutes }
import ../rules/stages { Stage, StageKind }
import ../state
import ../words/directions
import ../words/stop_names
import ../words/verdicts
import ./time_slider { Thresholds, TimeSlider }

// The slider runs this far past her last chance, so that she can see what lies beyond it.
const overrun_minutes = 8

// The children go under the title.
pub view ReportForm(stage: Stage, children: view()) {
  <section class="report panel">
    <h2>"Reporting: {stop_names.name(stage)}"</h2>
    children()
    <TimeForm stage={stage}/>
  </section>
}

// A stop's form and a place's can be on the page at once, so each has its own names.
table Asking | title: Str | question: Str | field: HtmlName | preview: HtmlName | nudge_suffix: Str
    | is_primary: Bool {
  stop  | "Report the time"      | "When you've done that, what's the time?" | "time"       | "preview"       | ""       | true
  place | "Report where you are" | "What's the time there?"                  | "place-time" | "place-preview" | " there" | false
}

// All that differs in the form between the kinds of report.
data Form { asking: Asking, button: Text, has_forecast: Bool, has_slider: Bool }

fn form_for(kind: StageKind) -> Form {
  match kind {
    // Any queue has a forecast, even once it's missed, since she may have run.
    :queue(_, stop) => Form {
      asking: :stop,
      button: directions.done(stop.purpose),
      has_forecast: true,
      has_slider: true,
    }
    :place => Form { asking: :place, button: "I'm here", has_forecast: true, has_slider: false }
    :desk(_) => Form {
      asking: :stop,
      button: "I'm at the desk",
      has_forecast: false,
      has_slider: false,
    }
  }
}

pub view TimeForm(stage: Stage) {
  live form = form_for(stage.kind())
  live now = state.progress.now()
  live departure = state.progress.departure()
  live needs = stage.needs_after(state.guide, state.standing)
  live expected = @now + total_minutes(stage.legs(), state.trip, :usual)

  // Until she touches it, the field follows the time that the usual queue would give.
  var typed: Text? = none
  live offered = min(@expected, last_minute)
  live text = @typed else state.progress.time(@offered)
  live entered =
    clock.parse(@text).map(time => clock.since_landing(state.progress.answers.lands_at, time))
  live minute: Minute? = if @entered is some(at) and at >= @now { Minute.of(at) } else { none }

  fn choose(at: Int) { @typed = state.progress.time(at.clamp(@now, last_minute)) }

  <form aria-label={@form.asking.title} on.submit={state.report(stage, @minute else return)}>
    <ClockField
      asking={@form.asking}
      text={@text}
      is_valid={@minute is not none}
      on.enter={@typed = value}
      on.nudge={choose((@minute else @offered) + value)}
    />
    <p id={@form.asking.preview} aria-live="polite">
      if @minute is some(at) {
        verdict = verdict_for(@needs, @departure - at)
        "{against_usual(at - @expected)} "
        if @form.has_forecast {
          <b class={verdict.name}>"{outcome(stage.kind(), @needs, verdict)}."</b>
        }
      } else if @entered is none {
        <b class="missed">"Use the 24-hour clock, as in {state.progress.time(@offered)}."</b>
      } else {
        <b class="missed">"It can't be earlier than {state.progress.time(@now)}."</b>
      }
    </p>
    if @form.has_slider and @needs is some(needs) {
      <Outcomes
        needs={needs}
        expected={@expected}
        chosen={@minute else @offered}
        on.slide={choose(value)}
      />
    }
    <button class="go" class.primary={@form.asking.is_primary} disabled={@minute is none}>
      {@form.button}
    </button>
  </form>
}

view ClockField(asking: Asking, text: Text, is_valid: Bool, on.enter: Text, on.nudge: Int) {
  <label for={asking.field}>{asking.question}</label>
  <div class="clock">
    <button
      type="button"
      aria-label="A minute earlier{asking.nudge_suffix}"
      on.click={on.nudge(-1)}
    >
      <Icon name={icons.minus}/>
    </button>
    <input
      id={asking.field}
      inputmode="numeric"
      autocomplete="off"
      aria-describedby={asking.preview}
      aria-invalid={not is_valid}
      value={text}
      on.input={on.enter(value)}
    />
    <button type="button" aria-label="A minute later{asking.nudge_suffix}" on.click={on.nudge(1)}>
      <Icon name={icons.plus}/>
    </button>
  </div>
}

// Every minute that she might report, with the verdict that it would bring.
view Outcomes(needs: Needs, expected: Int, chosen: Int, on.slide: Int) {
  live now = state.progress.now()
  live departure = state.progress.departure()
  live last = max(@departure - needs.shortest, expected) + overrun_minutes
  live track = List.filled_by(@last - @now + 1, i => needs.verdict(@departure - @now - i))
  live limits: List<(Verdict, Text)> = [
    (:comfortable, "if done by {state.progress.time(@departure - needs.longest)}"),
    (:tight, "if done by {state.progress.time(@departure - needs.usual)}"),
    (:unlikely, "if done by {state.progress.time(@departure - needs.shortest)}"),
  ]

  <TimeSlider
    label="Slide to the time"
    first={@now}
    track={@track}
    chosen={min(chosen, @last)}
    spoken={state.progress.time(chosen)}
    on.slide={on.slide(value)}
  />
  <Thresholds limits={@limits.filter(((verdict, _)) => @track.has(verdict))}/>
}

fn against_usual(minutes_over: Int) -> Text {
  if minutes_over == 0 { return "That's the usual time." }
  direction = if minutes_over > 0 { "slower" } else { "quicker" }
  "That's {minutes_over.abs()} min {direction} than usual."
}

fn outcome(kind: StageKind, needs: Needs?, verdict: Verdict) -> Text {
  if needs is none { return "No open way to your gate from there" }
  if kind is :queue(_, :gate) and verdict != :missed { "In time" } else { verdicts.title(verdict) }
}
