// The ways from one place to the next.
import ./places { Place }
import ./stops { Purpose, Stop }

pub type Way = walk(meters: u16) | stairs | lift | shuttle | exit_doors | queue(Stop)

// A link that begins and ends at one place is a counter, where she queues without moving on.
pub table Link          | from: Place         | to: Place           | way: Way {
  leave_e7              | :plane_e7           | :gate_e7            | :queue(:plane_door)
  pier_e                | :gate_e7            | :arrivals_desk      | :walk(220)
  gallery               | :arrivals_desk      | :arrivals_gallery   | :walk(70)
  gallery_stairs        | :arrivals_gallery   | :passport_hall      | :stairs
  gallery_lift          | :arrivals_gallery   | :passport_hall      | :lift
  arrivals_counter      | :arrivals_desk      | :arrivals_desk      | :queue(:transfer_desk)
  transfer_security     | :arrivals_gallery   | :skylight_hall      | :queue(:transfer_security)
  arrivals_passport     | :passport_hall      | :reclaim_east       | :queue(:arrivals_passport)

  leave_c3              | :plane_c3           | :gate_c3            | :queue(:plane_door)
  inner_pier_c          | :east_concourse     | :gate_c3            | :walk(150)
  outer_pier_c          | :gate_c3            | :gate_c15           | :walk(300)
  east_shops            | :east_concourse     | :international_desk | :walk(140)
  skylight_shops        | :international_desk | :skylight_hall      | :walk(70)
  shuttle_stairs        | :skylight_hall      | :shuttle_platform   | :stairs
  shuttle_lift          | :skylight_hall      | :shuttle_platform   | :lift
  shuttle               | :shuttle_platform   | :satellite          | :shuttle
  tunnel                | :shuttle_platform   | :satellite          | :walk(680)
  pier_d                | :satellite          | :gate_d4            | :walk(200)
  international_counter | :international_desk | :international_desk | :queue(:transfer_desk)
  transfer_passport     | :east_concourse     | :clock_court        | :queue(:transfer_passport)
  board_c15             | :gate_c15           | :plane_c15          | :queue(:gate)
  board_d4              | :gate_d4            | :plane_d4           | :queue(:gate)

  leave_b3              | :plane_b3           | :gate_b3            | :queue(:plane_door)
  pier_a                | :west_concourse     | :gate_a6            | :walk(290)
  inner_pier_b          | :market_square      | :gate_b3            | :walk(150)
  outer_pier_b          | :gate_b3            | :gate_b14           | :walk(280)
  west_shops            | :west_concourse     | :domestic_desk      | :walk(140)
  market_shops          | :domestic_desk      | :market_square      | :walk(140)
  arcade                | :market_square      | :clock_court        | :walk(200)
  exit_stairs           | :clock_court        | :exit_corridor      | :stairs
  exit_lift             | :clock_court        | :exit_corridor      | :lift
  exit_corridor         | :exit_corridor      | :domestic_exit      | :walk(180)
  domestic_counter      | :domestic_desk      | :domestic_desk      | :queue(:transfer_desk)
  exit_passport         | :clock_court        | :east_concourse     | :queue(:exit_passport)
  exit_doors            | :domestic_exit      | :reclaim_west       | :exit_doors
  board_a6              | :gate_a6            | :plane_a6           | :queue(:gate)
  board_b14             | :gate_b14           | :plane_b14          | :queue(:gate)

  east_belts            | :reclaim_east       | :belts              | :walk(70)
  west_belts            | :belts              | :reclaim_west       | :walk(70)
  baggage_aisle         | :belts              | :baggage_desk       | :walk(50)
  reclaim               | :belts              | :belts              | :queue(:reclaim)
  baggage_counter       | :baggage_desk       | :baggage_desk       | :queue(:transfer_desk)
  customs               | :reclaim_west       | :meeting_point      | :queue(:customs)

  recheck_aisle         | :meeting_point      | :recheck_belt       | :walk(50)
  desk_aisle            | :recheck_belt       | :landside_desk      | :walk(90)
  hall_stairs           | :meeting_point      | :departures_hall    | :stairs
  hall_lift             | :meeting_point      | :departures_hall    | :lift
  kiosk_aisle           | :departures_hall    | :kiosks             | :walk(40)
  counter_aisle         | :kiosks             | :bag_counters       | :walk(40)
  west_aisle            | :bag_counters       | :west_hall          | :walk(100)
  bag_recheck           | :recheck_belt       | :recheck_belt       | :queue(:bag_recheck)
  landside_counter      | :landside_desk      | :landside_desk      | :queue(:transfer_desk)
  kiosk                 | :kiosks             | :kiosks             | :queue(:kiosk)
  bag_drop              | :bag_counters       | :bag_counters       | :queue(:bag_drop)
  main_security         | :departures_hall    | :market_square      | :queue(:main_security)
  west_security         | :west_hall          | :west_concourse     | :queue(:west_security)
}

pub fn Link.is_one_way(self) -> Bool { @way is :queue(_) | :exit_doors }

// A link, taken in one direction. A route is a list of these.
pub data Leg { link: Link, is_backward: Bool = false }

pub fn Leg.start(self) -> Place {
  if @is_backward { @link.to } else { @link.from }
}

pub fn Leg.end(self) -> Place {
  if @is_backward { @link.from } else { @link.to }
}

pub fn Leg.is_wrong_way(self) -> Bool { @is_backward and @link.is_one_way() }

pub fn Leg.stop(self) -> Stop? {
  if @link.way is :queue(stop) { stop } else { none }
}

pub fn Leg.is_for(self, purpose: Purpose) -> Bool {
  @link.way is :queue(stop) and stop.purpose == purpose
}

// The building has no back doors. This would catch a slip in the table, such as a corridor that
// skirts a checkpoint, or a staircase that's listed as a walk.
pub proof fn has_no_back_doors(leg: Leg) {
  require not leg.is_wrong_way()

  spec from = leg.start()
  spec to = leg.end()
  claim if from.zone != to.zone { leg.link.is_one_way() and not leg.is_backward }
  claim if to.zone.is_screened and not from.zone.is_screened { leg.is_for(:security) }
  claim (from.zone.is_abroad != to.zone.is_abroad) == leg.is_for(:passport)
  claim if from.zone == :baggage_hall and to.zone != :baggage_hall { leg.is_for(:customs) }
  claim (from.floor != to.floor) == (leg.link.way is :stairs | :lift)
}

// A place that she's sent to for rebooking has a transfer desk's counter, and no other place does.
claim every place: Place {
  place.is_transfer_desk()
    == any link: Link { link.way == :queue(:transfer_desk) and link.from == place }
}

// Every staircase has a lift beside it.
claim every stairs: Link {
  if stairs.way == :stairs {
    any lift: Link {
      lift.way == :lift and lift.from == stairs.from and lift.to == stairs.to
    }
  }
}

expect Leg { link: :pier_e, is_backward: true }.end() == :gate_e7
expect not Leg { link: :pier_e, is_backward: true }.is_wrong_way()
expect Leg { link: :exit_doors, is_backward: true }.is_wrong_way()
expect Leg { link: :customs, is_backward: true }.is_wrong_way()
