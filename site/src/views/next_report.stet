// Her next report: which queue it's of, when to give up on that, and the form for its time.
import ../rules/choices { Choices, Target }
import ../rules/last_chances { LastChances }
import ../state
import ../words/stop_names
import ../words/verdicts
import ./direction_list { Directions }
import ./queue_choice { QueueChoice }
import ./report_form { ReportForm }
import ./settling { SettleOnChange }

pub view NextReport(options: Choices, target: Target, on.choose: Target) {
  <QueueChoice options={options} chosen={target} on.choose={on.choose(value)}/>
  if options.stage(target) is some(stage) {
    chances = LastChances(state.progress, state.guide, state.brisk_routes, stage)
    if chances is some(it) {
      <WhenToGiveUp queue={stop_names.name(stage)} chances={it}/>
    }
    <ReportForm stage={stage}>
      if chances is some(it) { <IfHopeless chances={it}/> }
    </ReportForm>
  }
}

view WhenToGiveUp(queue: Str, chances: LastChances) {
  plan = chances.at_her_pace else return
  way = plan.other_stop?.legs() else plan.way

  <SettleOnChange key={queue} mover={:brisk_minute(chances.briskly is not none)}/>
  <section class="fallback panel">
    <h2>
      "{queue}: not done by {state.progress.time(plan.last_chance)} at your pace? "
      if plan.other_stop is some(other) {
        "Try {stop_names.name(other)} instead."
      } else if plan.desk is some(desk) {
        "Rebook at {desk.label}."
      } else {
        "Stay where you are and ask staff for help, since no desk can be reached."
      }
    </h2>
    <p class="muted">
      "If you finish this stop any later, even the shortest queues won't save you at that pace."
    </p>
    if chances.briskly is some(minute) {
      <p class="briskly"><b>{verdicts.until_briskly(state.progress.time(minute))}</b></p>
    }
    if not way.is_empty() {
      <details>
        <summary>"The way there from this stop"</summary>
        <Directions legs={way}/>
      </details>
    }
  </section>
}

view IfHopeless(chances: LastChances) {
  if chances.at_her_pace is not none { return }
  <b class="hopeless missed" role="status">
    if chances.briskly is some(minute) {
      "At your pace, no time at this stop could save your flight. "
      {verdicts.until_briskly(state.progress.time(minute))}
    } else {
      "No time at this stop could save your flight."
    }
  </b>
}
