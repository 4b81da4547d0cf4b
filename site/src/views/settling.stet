// For a part of the page that can grow or shrink, and so move the controls, though no stop changes.
import ../state

pub view SettleOnChange(value: Bool) {
  var last = value

  task settle_controls {
    run while @last != value

    state.settle()
    @last = value
  }
}
