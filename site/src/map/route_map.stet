// The airport, with the way that she has come and the way that she's sent.
import icons { Icon }
import extra/zoomable { Zoom, Zoomable }
import ../airport/links { Link }
import ../rules/stages { Stage }
import ../state
import ../views/pictogram { Pictogram }
import ./layout { Point, points_along, polyline, position, sign_position }
import ./signs { Cross, Signs }
import ./terminal { Terminal }

pub view RouteMap() {
  live behind = state.progress.legs_taken()
  live ahead = state.legs_ahead
  live next = if state.is_underway { state.stages_ahead.first()?.legs() else [] } else { [] }
  var zoom = Zoom()

  // The whole airport is too small to read on a phone, so there the map follows her.
  task follow_her {
    restart on @next

    if Window.matches_media("(max-width: 40rem)") { @zoom = close_up(points_along(@next)) }
  }

  <section class="map" aria-label="Map">
    <Zoomable label="Map of the airport" most={4.0} zoom={edit @zoom}>
      <svg
        viewBox="0 0 {layout.width} {layout.height}"
        role="img"
        aria-label="Your route from {state.standing.place.label}, which is also listed under Your stops"
      >
        <Terminal/>
        <polyline class="behind" points={polyline(@behind)}/>
        <polyline class="ahead" class.missed={state.is_missed} points={polyline(@ahead)}/>
        <polyline class="current" key={polyline(@ahead)} points={polyline(@ahead)}/>
        <Signs route={@behind + @ahead} conditions={state.trip.conditions}/>
        for i, stage in state.stages_ahead key i {
          (x, y) = end_of(stage)
          <g class="stop-number" transform="translate({x + 15} {y - 16})">
            <circle r="10"/>
            <text y="4.5">"{state.progress.stops_made() + i + 1}"</text>
          </g>
        }
        <You key={state.standing.place} at={position(state.standing.place)}/>
      </svg>
    </Zoomable>
    <ul class="legend">
      <li><span class="dot"></span>"You"</li>
      <li><Pictogram link={:hall_stairs}/>"Stairs"</li>
      <li><Pictogram link={:hall_lift}/>"Lift"</li>
      <li><Pictogram link={:landside_counter}/>"Transfer desk"</li>
      <li><Icon name={icons.play}/>"One way"</li>
      if Link.all.any(link => state.trip.conditions.is_shut(link)) {
        <li><svg class="key" viewBox="-20 -20 40 40" aria-hidden="true"><Cross/></svg>"Shut"</li>
      }
    </ul>
  </section>
}

// The view that holds all these points, with room round them for their captions.
fn close_up(points: [Point]) -> Zoom {
  (xs, ys) = (points.map(point => point.0), points.map(point => point.1))
  (some(left), some(right), some(top), some(bottom)) =
    (xs.min(), xs.max(), ys.min(), ys.max()) else return Zoom()
  (width, height) = (F64(layout.width), F64(layout.height))
  scale = min(width / F64(right - left + 200), height / F64(bottom - top + 120))
  Zoom(
    scale: min(scale, 2.4),
    x: F64(left + right) / 2.0 / width,
    y: F64(top + bottom) / 2.0 / height,
  )
}

fn end_of(stage: Stage) -> Point {
  match stage.kind() {
    :queue(queue, _) => sign_position(queue.link)
    :desk(desk) => position(desk)
    :place => panic("a route has no stage that ends at a mere place")
  }
}

view You(at: Point) {
  <g class="you" transform="translate({at.0} {at.1})">
    <circle class="ripple" r="10"/>
    <circle r="9"/>
  </g>
}
