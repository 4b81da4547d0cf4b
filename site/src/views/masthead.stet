// The page's title, and her two flights as a departures board would show them.
import icons { Icon }
import ../state

pub view Masthead() {
  <header>
    <div class="title">
      <span class="logo"><Icon name={icons.plane}/></span>
      <div>
        <h1>"Will I make my connection?"</h1>
        <p>"Transfers at Halcyon, a made-up airport"</p>
      </div>
    </div>
    <dl class="board">
      <Flaps label="From {state.trip.inbound.city}" text={state.progress.time(0)}/>
      <Flaps
        label="To {state.trip.onward.city}"
        text={state.progress.time(state.progress.departure())}
      />
      <Flaps label="Gate" text={state.trip.onward.gate}/>
    </dl>
  </header>
}

view Flaps(label: Str, text: Str) {
  <div>
    <dt class="eyebrow">{label}</dt>
    <dd>
      // A flap is keyed by its letter, so only those that change turn over.
      for i, letter in text.bytes key "{i}:{letter}" {
        <span class.flap={letter != ':'}>"{Char(letter)}"</span>
      }
    </dd>
  </div>
}
