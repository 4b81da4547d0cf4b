// The queues that a passenger may have to join, and how long the airport lists each as taking.

pub type Purpose =
  | leave_plane
  | passport
  | security
  | collect_bag
  | customs
  | get_pass
  | drop_bag
  | board

// The times are minutes from joining the queue to being through it.
pub table Stop      | label: Str                  | purpose: Purpose | shortest: u8 | usual: u8 | longest: u8 {
  plane_door        | "Plane door"                | :leave_plane     | 2            | 5         | 9
  arrivals_passport | "Arrivals passport control" | :passport        | 3            | 8         | 18
  transfer_passport | "Transfer passport control" | :passport        | 2            | 6         | 14
  exit_passport     | "Exit passport control"     | :passport        | 2            | 5         | 12
  transfer_security | "Transfer security"         | :security        | 4            | 10        | 22
  main_security     | "Main security"             | :security        | 3            | 7         | 20
  west_security     | "West security"             | :security        | 6            | 9         | 12
  reclaim           | "Baggage reclaim"           | :collect_bag     | 2            | 6         | 14
  customs           | "Customs"                   | :customs         | 1            | 2         | 5
  kiosk             | "Check-in kiosk"            | :get_pass        | 1            | 2         | 4
  transfer_desk     | "Transfer desk"             | :get_pass        | 3            | 7         | 15
  bag_drop          | "Bag drop"                  | :drop_bag        | 2            | 4         | 10
  bag_recheck       | "Bag re-check"              | :drop_bag        | 1            | 2         | 5
  gate              | "Gate"                      | :board           | 0            | 0         | 0
}

// Which of its listed times every queue is supposed to take.
pub type Queues = shortest | usual | longest

pub fn Stop.minutes(self, queues: Queues) -> u8 {
  claim @shortest <= result <= @longest
  claim if queues == :longest { result == @longest }
  claim if queues == :usual { result == @usual }
  claim if queues == :shortest { result == @shortest }

  match queues {
    :shortest => @shortest
    :usual => @usual
    :longest => @longest
  }
}
