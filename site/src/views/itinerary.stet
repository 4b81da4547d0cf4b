// Her stops in order, with the reason for each.
import icons { Icon }
import locale
import ../rules/journey { Report }
import ../rules/deadlines { total_minutes }
import ../rules/stages { Stage }
import ../state
import ../words/directions
import ../words/stop_names
import ../words/ways

pub view Itinerary() {
  live reports = state.progress.reports
  live ahead = state.stages_ahead
  live skipped = stop_names.skipped(state.progress.legs_taken() + state.legs_ahead)

  <section class="itinerary panel">
    <header>
      <h2>"Your stops"</h2>
      if not @ahead.is_empty() {
        <small class="muted">"Done by, with the usual queues"</small>
      }
    </header>
    <ol>
      for i, report in @reports key i {
        name = stop_names.reported(state.progress, i)
        if report.stage.kind() == :place {
          <Sighting name={name} at={report.at}/>
        } else {
          <Behind name={name} report={report}/>
        }
      }
      for i, stage in @ahead key i {
        so_far = @ahead[..i + 1].flat_map(it => it.legs())
        <Ahead
          stage={stage}
          number={state.progress.stops_made() + i + 1}
          done_by={state.progress.now() + total_minutes(so_far, state.trip, :usual)}
        />
      }
    </ol>
    if not state.is_missed and not @skipped.is_empty() {
      <p class="skipped">"You skip {locale.list(@skipped)}."</p>
    }
  </section>
}

view Behind(name: Str, report: Report) {
  <li class="passed" class.missed={report.was_closed} class.comfortable={not report.was_closed}>
    <span class="marker">
      <Icon name={if report.was_closed { icons.x } else { icons.check }}/>
    </span>
    <div>
      <b class="name">{name}</b>
      <small>
        if report.was_closed { "It had already closed." } else { "Done" }
      </small>
    </div>
    <time>{state.progress.time(report.at)}</time>
  </li>
}

view Sighting(name: Str, at: Int) {
  <li class="passed comfortable">
    <span class="marker"><Icon name={icons.map_pin}/></span>
    <b class="name">{name}</b>
    <time>{state.progress.time(at)}</time>
  </li>
}

view Ahead(stage: Stage, number: Int, done_by: Int) {
  <li>
    <span class="marker">"{number}"</span>
    <div>
      <b class="name">{stop_names.name(stage)}</b>
      <small class="reason">{stop_names.reason(stage, state.trip)}</small>
      if stage.kind() is :queue(queue, _) and ways.wait_note(queue, state.trip) is some(note) {
        <small class="posted">{note}</small>
      }
    </div>
    <div class="when">
      <time>{state.progress.time(done_by)}</time>
      if stage.kind() is :queue(queue, stop) and stop != :gate {
        <small>{directions.duration([queue], state.trip)}</small>
      }
    </div>
  </li>
}
