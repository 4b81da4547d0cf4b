// The signs on the map, for each queue, staircase, lift and gate.
import ../airport/links { Leg, Link }
import ../rules/conditions { Conditions }
import ../views/pictogram { Pictogram }
import ./layout { heading, position, sign_position }
import ./terminal { Plane }

// A sign's caption, and how far that is from the sign.
table caption(link: Link) -> (Str, Int, Int) {
  :leave_e7              => ("E7", -6, -22)
  :leave_c3              => ("C3", 42, 5)
  :leave_b3              => ("B3", -42, 5)
  :board_a6              => ("A6", -8, -20)
  :board_b14             => ("B14", -46, 5)
  :board_c15             => ("C15", -46, 5)
  :board_d4              => ("D4", -30, 5)
  :arrivals_counter      => ("Desk 1", 0, 31)
  :international_counter => ("Desk 2", 0, 32)
  :domestic_counter      => ("Desk 3", 0, 32)
  :baggage_counter       => ("Desk 4", 46, 5)
  :landside_counter      => ("Desk 5", 0, 32)
  :transfer_security     => ("Transfer security", 76, 9)
  :main_security         => ("Main security", -64, 7)
  :west_security         => ("West security", -64, 7)
  :arrivals_passport     => ("Arrivals passport", 0, 34)
  :transfer_passport     => ("Transfer passport", 0, -38)
  :exit_passport         => ("Exit passport", 0, 34)
  :reclaim               => ("Reclaim", 0, 35)
  :customs               => ("Customs", 0, 34)
  :bag_recheck           => ("Re-check", 0, 32)
  :bag_drop              => ("Bag drop", 0, 32)
  :kiosk                 => ("Kiosks", 0, 32)
  :shuttle               => ("Shuttle", -42, 0)
  :exit_doors            => ("Exit only", 47, 5)
  else                   => ("", 0, 0)
}

// Those on the route are lit, and those that are shut are crossed out.
pub view Signs(route: List<Leg>, conditions: Conditions) {
  for link in Link.all {
    if link.way is :walk(_) { continue }
    is_lit = route.any(leg => leg.link == link)
    <Sign link={link} is_lit={is_lit} is_shut={conditions.is_shut(link)}/>
    if link.way == :queue(:plane_door) {
      (x, y) = position(link.from)
      <Plane x={x} y={y} heading={heading(link)} is_hers={is_lit}/>
    } else if link.way == :queue(:gate) {
      (x, y) = position(link.to)
      <Plane x={x} y={y} heading={heading(link) + 180} is_hers={is_lit}/>
    }
  }
}

view Sign(link: Link, is_lit: Bool, is_shut: Bool) {
  (x, y) = sign_position(link)
  (text, text_x, text_y) = caption(link)

  <g class="sign" class.lit={is_lit} data-link={link.name} transform="translate({x} {y})">
    if link.from.zone != link.to.zone {
      <path class="one-way" d="M18-8L29 0L18 8Z" transform="rotate({heading(link)})"/>
    }
    <rect x="-14" y="-14" width="28" height="28" rx="7"/>
    <g transform="translate(-9 -9) scale(0.75)"><Pictogram link={link}/></g>
    if is_shut { <Cross/> }
    <text x={text_x} y={text_y}>{text}</text>
  </g>
}

pub view Cross() {
  <path class="cross" d="M-19-15l4-4L0-4L15-19l4 4L4 0L19 15l-4 4L0 4L-15 19l-4-4L-4 0Z"/>
}
