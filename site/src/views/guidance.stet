// Lays out what she sees on the way: the next instruction, and the controls below it.
import icons { Icon }
import widgets/dialog
import ../rules/choices { queue_reported }
import ../rules/journey { Journey }
import ../rules/stages { Stage }
import ../state
import ../words/stop_names
import ./changes { Changes, Rerouted }
import ./direction_list { Directions }
import ./endings { AtDesk, Boarded, Stranded }
import ./findings { Findings }
import ./lost { LostSomething }
import ./next_report { NextReport }
import ./report_choice { report_choice }

pub view Guidance() {
  live reported = state.progress.reports.size
  live choice = report_choice()

  // She may only be correcting the time, so the form stays on the queue that she had reported.
  fn undo() {
    undone = state.undo() else return
    if queue_reported(undone) is some(queue) { @choice.choose(queue) }
  }

  // The control that she pressed has gone, so the focus moves to the instruction that replaced it.
  task follow_instruction {
    restart on @reported

    await next_draw()
    Window.focus("instruction")
    Window.scroll_into_view("outlook")
  }

  <Rerouted/>
  <div id="instruction" tabindex="-1">
    if state.stages_ahead.first() is some(stage) {
      <NextStop stage={stage}/>
    } else if state.is_stranded {
      <Stranded/>
    } else if state.is_missed {
      <AtDesk/>
    } else {
      <Boarded/>
    }
  </div>
  if state.options is some(options) {
    // Until she chooses, the report follows the advice.
    <NextReport
      key={state.progress.reports}
      options={options}
      target={@choice.target else options.advised}
      on.choose={@choice.choose(value)}
    />
  }
  <div class="row">
    <button class="ghost" disabled={@reported == 0} on.click={undo()}>
      <Icon name={icons.undo_2}/>"Undo last report"
    </button>
    <button class="ghost end" on.click={start_over()}>
      <Icon name={icons.rotate_ccw}/>"Start over"
    </button>
  </div>
  if state.advice is not none {
    if @reported > 0 { <LostSomething key={state.progress.reports}/> }
    <Findings/>
    <Changes/>
  }
}

action start_over() {
  skip if running

  is_midway = state.progress != Journey(state.progress.answers) and not state.progress.has_boarded()
  detail = "Your reports, and any delay, wait or closure, will be forgotten. Your answers are kept."
  if is_midway
      and not await dialog.confirm(
        "Start over?",
        detail: detail,
        accept: "Forget them",
        is_destructive: true,
      ) {
    return
  }

  state.start_over()
}

view NextStop(stage: Stage) {
  live made = state.progress.stops_made()

  <section class="next-stop" class.missed={state.is_missed}>
    <p class="eyebrow">
      if state.is_missed {
        "Head for the transfer desk"
      } else {
        "Stop {@made + 1} of {@made + state.stages_ahead.size}"
      }
    </p>
    <h2><span class="arrow"><Icon name={icons.arrow_right}/></span>{stop_names.name(stage)}</h2>
    <Directions legs={stage.legs()}/>
  </section>
}
