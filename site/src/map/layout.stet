// Where things are on the map. It's a diagram, so its distances aren't those that she walks.
import ../airport/links { Leg, Link }
import ../airport/places { Place }

pub const width = 1000
pub const height = 600

pub type Point = (Int, Int)

pub table position(place: Place) -> Point {
  :plane_e7           => (925, 482)
  :gate_e7            => (925, 405)
  :arrivals_desk      => (835, 405)
  :arrivals_gallery   => (750, 405)
  :passport_hall      => (750, 515)
  :plane_c3           => (553, 150)
  :gate_c3            => (620, 150)
  :plane_c15          => (687, 60)
  :gate_c15           => (620, 60)
  :east_concourse     => (620, 250)
  :international_desk => (680, 250)
  :skylight_hall      => (750, 250)
  :shuttle_platform   => (895, 250)
  :satellite          => (895, 112)
  :gate_d4            => (825, 112)
  :plane_d4           => (825, 48)
  :plane_b3           => (377, 150)
  :gate_b3            => (310, 150)
  :plane_b14          => (377, 60)
  :gate_b14           => (310, 60)
  :plane_a6           => (53, 95)
  :gate_a6            => (120, 95)
  :west_concourse     => (120, 250)
  :domestic_desk      => (215, 250)
  :market_square      => (310, 250)
  :clock_court        => (440, 250)
  :exit_corridor      => (440, 370)
  :domestic_exit      => (440, 390)
  :reclaim_east       => (585, 515)
  :belts              => (520, 515)
  :baggage_desk       => (520, 467)
  :reclaim_west       => (440, 515)
  :meeting_point      => (310, 515)
  :recheck_belt       => (225, 515)
  :landside_desk      => (120, 515)
  :departures_hall    => (310, 405)
  :kiosks             => (248, 405)
  :bag_counters       => (180, 405)
  :west_hall          => (120, 405)
}

// Links that run side by side are pushed apart. Any other has its sign halfway along it.
pub fn sign_position(link: Link) -> Point {
  ((x1, y1), (x2, y2)) = (position(link.from), position(link.to))
  (x, y) = ((x1 + x2) / 2, (y1 + y2) / 2)
  match link {
    :gallery_stairs | :exit_stairs | :hall_stairs | :shuttle => (x - 20, y)
    :gallery_lift | :exit_lift | :hall_lift | :tunnel => (x + 20, y)
    :shuttle_stairs | :transfer_passport => (x, y - 20)
    :shuttle_lift | :exit_passport => (x, y + 20)
    :arrivals_passport => (637, y)
    :exit_doors => (x, 420)
    else => match link.way {
      :queue(:gate) => (x1, y1)
      :queue(:plane_door) => (x2, y2)
      else => (x, y)
    }
  }
}

// As on a metro map, a line leaves its place at 45 degrees, and then runs straight to the sign.
fn elbow(place: Point, sign: Point) -> Point {
  (dx, dy) = (sign.0 - place.0, sign.1 - place.1)
  diagonal = min(dx.abs(), dy.abs())
  (place.0 + dx.clamp(-diagonal, diagonal), place.1 + dy.clamp(-diagonal, diagonal))
}

pub fn points_along(legs: [Leg]) -> List<Point> {
  var points = List<Point>()
  for leg in legs {
    (start, sign, end) = (position(leg.start()), sign_position(leg.link), position(leg.end()))
    for point in [start, elbow(start, sign), elbow(end, sign), end] {
      if points.last() != point { points.push(point) }
    }
  }

  points
}

// The `points` of an SVG polyline.
pub fn polyline(legs: [Leg]) -> Text { points_along(legs).map(((x, y)) => "{x},{y}").join(" ") }

// The degrees clockwise from east that a link points.
pub fn heading(link: Link) -> Int {
  ((x1, y1), (x2, y2)) = (position(link.from), position(link.to))
  if x1 == x2 {
    return if y1 < y2 { 90 } else { 270 }
  }

  if x1 < x2 { 0 } else { 180 }
}

expect polyline([Leg { link: :hall_lift }]) == "310,515 330,495 330,425 310,405"
expect polyline([Leg { link: :pier_e, is_backward: true }]) == "835,405 925,405"
expect heading(:main_security) == 270 and heading(:customs) == 180
