// The parts of Halcyon International, and the places in them that a route can pass.

// `is_screened` says that everyone there has been through security that Halcyon accepts.
// `is_abroad` says that it lies outside passport control.
pub table Zone  | is_screened: Bool | is_abroad: Bool {
  arrivals      | false             | true
  international | true              | true
  domestic      | true              | false
  baggage_hall  | false             | false
  landside      | false             | false
}

pub type Floor = lower | upper

pub table Place      | label: Str                         | zone: Zone     | floor: Floor {
  plane_e7           | "the plane at E7"                  | :arrivals      | :upper
  gate_e7            | "Gate E7"                          | :arrivals      | :upper
  arrivals_desk      | "Transfer desk 1"                  | :arrivals      | :upper
  arrivals_gallery   | "the Arrivals Gallery"             | :arrivals      | :upper
  passport_hall      | "the Passport Hall"                | :arrivals      | :lower

  plane_c3           | "the plane at C3"                  | :international | :upper
  gate_c3            | "Gate C3"                          | :international | :upper
  plane_c15          | "the plane at C15"                 | :international | :upper
  gate_c15           | "Gate C15"                         | :international | :upper
  east_concourse     | "the East Concourse"               | :international | :upper
  international_desk | "Transfer desk 2"                  | :international | :upper
  skylight_hall      | "Skylight Hall"                    | :international | :upper
  shuttle_platform   | "the shuttle platform"             | :international | :lower
  satellite          | "Satellite D"                      | :international | :lower
  gate_d4            | "Gate D4"                          | :international | :lower
  plane_d4           | "the plane at D4"                  | :international | :lower

  plane_b3           | "the plane at B3"                  | :domestic      | :upper
  gate_b3            | "Gate B3"                          | :domestic      | :upper
  plane_b14          | "the plane at B14"                 | :domestic      | :upper
  gate_b14           | "Gate B14"                         | :domestic      | :upper
  plane_a6           | "the plane at A6"                  | :domestic      | :upper
  gate_a6            | "Gate A6"                          | :domestic      | :upper
  west_concourse     | "the West Concourse"               | :domestic      | :upper
  domestic_desk      | "Transfer desk 3"                  | :domestic      | :upper
  market_square      | "Market Square"                    | :domestic      | :upper
  clock_court        | "Clock Court"                      | :domestic      | :upper
  exit_corridor      | "the exit corridor"                | :domestic      | :lower
  domestic_exit      | "the domestic exit"                | :domestic      | :lower

  reclaim_east       | "the east end of the Baggage Hall" | :baggage_hall  | :lower
  belts              | "the baggage belts"                | :baggage_hall  | :lower
  baggage_desk       | "Transfer desk 4"                  | :baggage_hall  | :lower
  reclaim_west       | "the west end of the Baggage Hall" | :baggage_hall  | :lower

  meeting_point      | "the Meeting Point"                | :landside      | :lower
  recheck_belt       | "the re-check belt"                | :landside      | :lower
  landside_desk      | "Transfer desk 5"                  | :landside      | :lower
  departures_hall    | "the Departures Hall"              | :landside      | :upper
  kiosks             | "the check-in kiosks"              | :landside      | :upper
  bag_counters       | "the bag drop counters"            | :landside      | :upper
  west_hall          | "the West Hall"                    | :landside      | :upper
}

pub fn Place.is_transfer_desk(self) -> Bool {
  self is :arrivals_desk | :international_desk | :domestic_desk | :baggage_desk | :landside_desk
}

// Every zone has a desk, so nobody has to pass a checkpoint to ask for help.
claim every zone: Zone {
  any place: Place { place.zone == zone and place.is_transfer_desk() }
}
