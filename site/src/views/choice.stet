// A question whose answers are a row of tiles.
import icons { Icon }

pub view Question(title: Str, children: view()) {
  <fieldset>
    <legend>{title}</legend>
    <div class="tiles">children()</div>
  </fieldset>
}

// Pressing the tile that's chosen already counts too, since it may only have been chosen for her.
pub view Choice(
  group: HtmlName,
  label: Str,
  hint: Str = "",
  icon: icons.Drawing? = none,
  is_chosen: Bool,
  on.choose,
) {
  <label>
    <input
      class="sr-only"
      type="radio"
      name={group}
      aria-label={label}
      aria-description={hint}
      checked={is_chosen}
      on.change={on.choose()}
      on.click={if is_chosen { on.choose() }}
      on.keydown.space={if is_chosen { on.choose() }}
    />
    <strong>
      if icon is some(drawing) { <Icon name={drawing}/> }
      {label}
    </strong>
    if not hint.is_empty() { <span>{hint}</span> }
  </label>
}
