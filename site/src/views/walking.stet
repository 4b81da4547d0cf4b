// Asks how easily she walks.
import icons
import ../rules/trip { Pace, Walking }
import ./choice { Choice, Question }

table pace_answer(pace: Pace) -> (Str, icons.Drawing) {
  :brisk  => ("Briskly", icons.rabbit)
  :steady => ("Steadily", icons.footprints)
  :slow   => ("Slowly", icons.turtle)
}

pub view WalkingQuestion(walking: Walking, on.answer: Walking) {
  <div class="stack" style.gap="0.6rem">
    <Question title="How easily do you walk?">
      for pace in Pace.all {
        (label, icon) = pace_answer(pace)
        <Choice
          group="pace"
          label={label}
          icon={icon}
          is_chosen={walking.pace == pace}
          on.choose={on.answer(Walking { ..walking, pace })}
        />
      }
    </Question>
    <label>
      <input
        type="checkbox"
        role="switch"
        checked={walking.avoids_stairs}
        on.change={on.answer(Walking { ..walking, avoids_stairs: checked })}
      />
      "I can't use stairs"
    </label>
  </div>
}
