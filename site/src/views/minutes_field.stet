// The field in which she types a number of minutes, which only counts once she sets it.
import ../rules/conditions { longest_wait }
import ../rules/journey { longest_delay }

// These two tables have all that differs between the fields. `if_empty` is what an empty one stands
// for: no delay is a delay of 0, but a posted wait of 0 isn't the same as none.
pub table Quantity | title: Str    | label: Str         | most: Int     | if_empty: Int? {
  delay            | "Delay"       | "Delay in minutes" | longest_delay | 0
  wait             | "Posted wait" | "Wait in minutes"  | longest_wait  | none
}

// The ids of the field, its refusal and its notice, since both fields can be on the page at once.
table ids(quantity: Quantity) -> (HtmlName, HtmlName, HtmlName) {
  :delay => ("delay", "refusal", "delay-unset")
  :wait  => ("wait", "wait-refusal", "wait-unset")
}

fn Quantity.parse(self, text: Str) -> Int? {
  minutes = try text.trim().parse_digits(10)
  if minutes <= @most { minutes } else { none }
}

// What she has typed, and how that stands to the `current` value, which is the one that counts.
pub helper minutes_entry(kind: Quantity, current: Int?) {
  var typed: Text? = none
  pub var is_refused = false
  pub live quantity = kind

  // Until she types, it follows the current value. A delay shows no 0, which could turn 3 into 30.
  pub live text = @typed else if current is some(it) and it != kind.if_empty { "{it}" } else { "" }

  pub live is_unset = if @text.is_blank() {
    current != kind.if_empty
  } else {
    not (kind.parse(@text) is some(minutes) and minutes == current)
  }

  pub fn enter(text: Text) {
    @typed = text
    @is_refused = false
  }

  pub fn reset() {
    @typed = none
    @is_refused = false
  }

  // Returns the minutes to set, or none if she has typed nothing or it's refused.
  pub fn confirm() -> Int? {
    minutes = kind.parse(try @typed)
    if minutes is none { @is_refused = true } else { reset() }
    minutes
  }
}

// The children go above the field, in the same three columns.
pub view MinutesField(entry: minutes_entry, children: view(), on.set: Int) {
  live quantity = entry.quantity
  live (field_id, refusal_id, notice_id) = ids(@quantity)

  <form aria-label={@quantity.title} on.submit={on.set(entry.confirm() else return)}>
    children()
    <label for={@field_id}>{@quantity.label}</label>
    <input
      id={@field_id}
      inputmode="numeric"
      enterkeyhint="done"
      autocomplete="off"
      placeholder="0–{@quantity.most}"
      aria-describedby={if entry.is_refused { @refusal_id } else { @notice_id }}
      aria-invalid={entry.is_refused}
      value={entry.text}
      on.input={entry.enter(value)}
    />
    <button aria-label="Set the {@quantity.name}">"Set"</button>
    if entry.is_refused {
      <small id={@refusal_id} class="danger" role="alert">
        "Type a whole number of minutes from 0 to {@quantity.most}."
      </small>
    } else {
      // Its line is always there, so that setting the field moves no control under a double click.
      <small id={@notice_id} class="not-set unlikely" role="status">
        if entry.is_unset { "This isn't set yet." }
      </small>
    }
  </form>
}
