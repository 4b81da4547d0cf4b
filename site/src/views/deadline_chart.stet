// For each deadline ahead, a bar of walking and waiting for each length of queue.
import ../airport/links { Leg }
import ../airport/stops { Queues }
import ../rules/deadlines { minutes, total_minutes }
import ../rules/margins { Deadline, Forecast, deadline_at }
import ../state
import ../words/verdicts
import ./queue_board { QueueBoardButton }

pub view DeadlineChart(legs: List<Leg>) {
  // Every bar has the same scale, and starts at her last report.
  live span = max(total_minutes(legs, state.trip, :longest), max(state.progress.left(), 1))

  <section class="deadlines panel">
    <header>
      <h2>"Your deadlines"</h2>
      <small class="muted">
        <span class="key"></span>"Walking"<span class="key waiting"></span>"Waiting"
      </small>
    </header>
    if legs.is_empty() {
      <p>"There's nothing to time until a way to your gate is open."</p>
    }
    for i, leg in legs key leg.link {
      deadline = deadline_at(legs, i, state.progress.departure()) else continue
      <Forecasts
        name={if leg.is_for(:board) { leg.start().label } else { "Bag drop" }}
        deadline={deadline}
        span={@span}
      />
    }
    <footer><QueueBoardButton/></footer>
  </section>
}

view Forecasts(name: Str, deadline: Deadline, span: Int) {
  live now = state.progress.now()

  <div class="deadline">
    <h3>"{name} closes at {state.progress.time(deadline.closes_at)}"</h3>
    for queues in Queues.all {
      Forecast { done_at, spare } = deadline.forecast(state.trip, queues, @now)
      <div class="forecast {if spare < 0 { "missed" } else { "comfortable" }}">
        <p>
          "{verdicts.queues(queues)}: {state.progress.time(done_at)} "
          <b>"{spare.abs()} min {verdicts.spare_or_late(spare)}"</b>
        </p>
        <div class="bar" aria-hidden="true">
          for i, leg in deadline.legs key i {
            <span
              class.waiting={leg.link.way is :queue(_) | :lift | :shuttle}
              style.width="{percent(minutes(leg, state.trip, queues), span)}%"
            ></span>
          }
          <div
            class="closed"
            style.left="{percent(max(deadline.closes_at - @now, 0), span)}%"
          ></div>
        </div>
      </div>
    }
  </div>
}

fn percent(part: Int, whole: Int) -> F64 { F64(part) * 100.0 / F64(whole) }
