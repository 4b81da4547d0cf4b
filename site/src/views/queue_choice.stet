// Asks which queue her next report is for, if there's more than one thing that it could be.
import ../rules/choices { Choices, Target }
import ../words/stop_names
import ./choice { Choice, Question }

pub view QueueChoice(options: Choices, chosen: Target, on.choose: Target) {
  live offered = options.offered(chosen)

  if @offered.size > 1 {
    <section class="queue-choice panel">
      <Question title="Which queue are you using?">
        for target in @offered key target {
          <Choice
            group="queue"
            label={label(options, target)}
            hint={hint(options, target)}
            is_chosen={target == chosen}
            on.choose={on.choose(target)}
          />
        }
      </Question>
    </section>
  }
}

fn label(options: Choices, target: Target) -> Text {
  if target == :desk { return "Rebooking desk" }
  if target == :staff { return "Ask staff here" }
  stop_names.name(options.stage(target) else panic("a queue that's offered has a stage"))
}

fn hint(options: Choices, target: Target) -> Text {
  if target == options.advised { return "Advised" }
  if target is :queue(link) and link.way == :queue(:transfer_desk) { return "For a boarding pass" }
  ""
}
