// A slider over minutes, whose track is colored by the verdict that each would bring.
import ../rules/guide { Verdict }
import ../words/verdicts

// `track` has a verdict for each minute, beginning at `first`.
pub view TimeSlider(
  label: Str,
  first: Int,
  track: List<Verdict>,
  chosen: Int,
  spoken: Str,
  on.slide: Int,
) {
  <div class="slider">
    <div class="track" aria-hidden="true">
      for i, verdict in track key i { <span class={verdict.name}></span> }
    </div>
    <input
      type="range"
      aria-label={label}
      aria-valuetext={spoken}
      min={first}
      max={first + track.size - 1}
      value={chosen}
      on.input={on.slide(value)}
    />
  </div>
}

// Says in words where the track's colors change.
pub view Thresholds(limits: List<(Verdict, Text)>) {
  <ul class="thresholds">
    for (verdict, limit) in limits key verdict {
      <li class={verdict.name}><b>{verdicts.title(verdict)}</b> " {limit}"</li>
    }
  </ul>
}
