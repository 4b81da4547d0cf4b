// Her stops in order, with the reason for each.
import locale
import ../rules/guide { Advice }
import ../rules/stages { Stage, stages_of, total_minutes }
import ../state
import ../words/stop_names

pub view Itinerary(advice: Advice) {
  live ahead = stages_of(advice.legs)
  live skipped = stop_names.skipped(state.progress.legs_taken() + advice.legs)

  <section class="itinerary panel">
    <header>
      <h2>"Your stops"</h2>
      <small class="muted">"Done by, with the usual queues"</small>
    </header>
    <ol>
      for i, stage in @ahead key i {
        so_far = @ahead[..i + 1].flat_map(it => it.legs())
        <Ahead
          stage={stage}
          number={i + 1}
          done_by={state.progress.now() + total_minutes(so_far, state.pace, :usual)}
        />
      }
    </ol>
    if advice.verdict != :missed and not @skipped.is_empty() {
      <p class="skipped">"You skip {locale.list(@skipped)}."</p>
    }
  </section>
}

view Ahead(stage: Stage, number: Int, done_by: Int) {
  <li>
    <span class="marker">"{number}"</span>
    <div>
      <b class="name">{stop_names.name(stage)}</b>
      <small class="reason">{stop_names.reason(stage, state.trip)}</small>
    </div>
    <div class="when">
      <time>{state.progress.time(done_by)}</time>
      if stage.stop() is some(stop) and stop.longest > 0 {
        <small>"{stop.shortest}–{stop.longest} min"</small>
      }
    </div>
  </li>
}
