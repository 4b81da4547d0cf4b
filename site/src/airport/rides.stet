// The lifts and the shuttle, and how long the airport lists each as taking.
import ./stops { Queues }

// Waiting for a lift or the shuttle is a queue too, so each has three listed times.
pub table Ride | label: Str | shortest: u8 | usual: u8 | longest: u8 {
  lift         | "Any lift" | 2            | 3         | 5
  shuttle      | "Shuttle"  | 3            | 4         | 6
}

pub fn Ride.minutes(self, queues: Queues) -> u8 {
  match queues {
    :shortest => @shortest
    :usual => @usual
    :longest => @longest
  }
}
