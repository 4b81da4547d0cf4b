// The answer to the page's question, and the margin behind it.
import ../airport/stops { Queues }
import ../rules/guide { Advice }
import ../rules/margins { margin }
import ../state
import ../words/verdicts

pub view Outlook(advice: Advice) {
  // The second figure is the one that settles the verdict, if the usual queues don't.
  live extreme: Queues = if advice.verdict is :comfortable | :tight { :longest } else { :shortest }

  <section id="outlook" class="outlook panel {advice.verdict.name}" aria-label="Outlook">
    <div class="answer" role="status">
      <p class="eyebrow">"As of {state.progress.time(state.progress.now())}"</p>
      if advice.flight_legs is none {
        <h2>{verdicts.no_way_headline}</h2>
        <p>{verdicts.no_way_meaning}</p>
      } else {
        <h2>{verdicts.headline(advice.verdict)}</h2>
        <p>{verdicts.meaning(advice.verdict)}</p>
      }
      if state.faster_pace is some(faster) {
        <p class="faster {faster.verdict.name}">
          <b>{verdicts.if_faster(faster)}</b> " Change your pace to see the way."
        </p>
      }
    </div>
    if advice.flight_legs is some(legs) {
      <dl>
        for queues in [Queues.usual, @extreme] {
          spare = margin(legs, state.trip, queues, state.progress.left()) else continue
          <div>
            <dt>{verdicts.queues(queues)}</dt>
            <dd class={if spare < 0 { "missed" } else { "comfortable" }}>
              <b>"{spare.abs()}"</b> " min {verdicts.spare_or_late(spare)}"
            </dd>
          </div>
        }
      </dl>
    }
  </section>
}
