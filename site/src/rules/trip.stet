// What the passenger tells us, and what follows from it for her bags.
import ../airport/flights { Inbound, Onward }
import ../airport/places { Place }
import ./conditions { Conditions }

pub type BagTag = no_bags | tagged_through | tagged_here

pub table Pace | meters_a_minute: u16 {
  brisk        | 95
  steady       | 70
  slow         | 40
}

pub fn Pace.is_faster_than(self, other: Pace) -> Bool { @meters_a_minute > other.meters_a_minute }

pub data Walking { pace: Pace = :steady, avoids_stairs: Bool = false }

pub data Trip {
  inbound: Inbound = :san_telmo,
  onward: Onward = :port_ellery,
  bags: BagTag = :tagged_through,
  has_pass: Bool = true,
  walking: Walking = Walking {},
  conditions: Conditions = Conditions(),
}

pub fn Trip.as_listed(self) -> Trip { Trip { ..self, conditions: Conditions() } }

pub fn Trip.at_pace(self, pace: Pace) -> Trip {
  claim result.walking.pace == pace and result.walking.avoids_stairs == @walking.avoids_stairs
  claim Trip { ..result, walking: @walking } == self

  Trip { ..self, walking: Walking { ..@walking, pace } }
}

// This allows any way that she could ever have taken, whatever has changed since.
pub fn Trip.unhindered(self) -> Trip {
  Trip { ..@as_listed(), walking: Walking { avoids_stairs: false } }
}

// A bag clears customs where it enters the country, so it has to be collected here if it's going
// from abroad onto a domestic flight, whatever its tag says.
pub fn Trip.must_collect_bag(self) -> Bool {
  match @bags {
    :no_bags => false
    :tagged_through => @inbound.is_from_abroad() and not @onward.goes_abroad()
    :tagged_here => true
  }
}

// A bag is `settled` when it needs nothing more from her, which includes having none.
pub type Bag = on_belt | in_hand | settled

// Where she is and what she holds, which is all that decides where she may go next.
pub data Standing { place: Place, has_pass: Bool, bag: Bag }

pub fn Standing.is_aboard(self) -> Bool {
  claim result == any flight: Onward { flight.plane == @place }

  Onward.all.any(flight => flight.plane == @place)
}

pub fn Trip.on_landing(self) -> Standing {
  spec enters_country = @inbound.plane.zone.is_abroad and not @onward.plane.zone.is_abroad
  spec collects = @bags == :tagged_here or (@bags == :tagged_through and enters_country)
  claim result.place == @inbound.plane and result.has_pass == @has_pass and not result.is_aboard()
  claim if collects { result.bag == :on_belt } else { result.bag == :settled }

  bag: Bag = if @must_collect_bag() { :on_belt } else { :settled }
  Standing { place: @inbound.plane, has_pass: @has_pass, bag }
}

expect Trip { inbound: :nordhavn, onward: :kirkholm, bags: :tagged_through }.must_collect_bag()
expect not Trip { inbound: :san_telmo, onward: :valmont, bags: :tagged_through }.must_collect_bag()
expect not Trip { inbound: :inverlay, onward: :kirkholm, bags: :tagged_through }.must_collect_bag()
expect Trip { inbound: :inverlay, onward: :kirkholm, bags: :tagged_here }.must_collect_bag()
expect not Trip { inbound: :san_telmo, onward: :kirkholm, bags: :no_bags }.must_collect_bag()
