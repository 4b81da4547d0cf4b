// The flights that a passenger can land on and leave on.
import ./places { Place }

// Nordhavn's security is accepted at Halcyon, so its planes park among the departures.
pub table Inbound | city: Str   | plane: Place {
  inverlay        | "Inverlay"  | :plane_b3
  nordhavn        | "Nordhavn"  | :plane_c3
  san_telmo       | "San Telmo" | :plane_e7
}

pub table Onward | city: Str     | gate: Str | plane: Place {
  kirkholm       | "Kirkholm"    | "A6"      | :plane_a6
  port_ellery    | "Port Ellery" | "B14"     | :plane_b14
  valmont        | "Valmont"     | "C15"     | :plane_c15
  marakai        | "Marakai"     | "D4"      | :plane_d4
}

pub fn Inbound.is_from_abroad(self) -> Bool { @plane.zone.is_abroad }
pub fn Onward.goes_abroad(self) -> Bool { @plane.zone.is_abroad }
