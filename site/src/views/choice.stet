// A question whose answers are a row of tiles.
import icons { Icon }

pub view Question(title: Str, children: view()) {
  <fieldset>
    <legend>{title}</legend>
    <div class="tiles">children()</div>
  </fieldset>
}

pub view Choice(
  group: HtmlName,
  label: Str,
  hint: Str = "",
  icon: icons.Drawing? = none,
  is_chosen: Bool,
  on.choose,
) {
  <label>
    <input
      class="sr-only"
      type="radio"
      name={group}
      aria-label={label}
      aria-description={hint}
      checked={is_chosen}
      on.change={on.choose()}
    />
    <strong>
      if icon is some(drawing) { <Icon name={drawing}/> }
      {label}
    </strong>
    if not hint.is_empty() { <span>{hint}</span> }
  </label>
}
