// A passenger's answers, and what she has reported since she landed.
import json { Json }
import ../airport/flights { Onward }
import ../airport/links { Leg }
import ./clock { ClockTime }
import ./deadlines { closes }
import ./routes { after_all }
import ./stages { Stage }
import ./trip { Standing, Trip, Walking }

pub const shortest_layover = 20
pub const longest_layover = 180
pub const longest_delay = 180

pub type Layover = Int where shortest_layover <= it <= longest_layover
pub type Delay = Int where 0 <= it <= longest_delay

// Minutes since landing, as far as a clock can tell them from a time before it.
pub type Minute = Int where 0 <= it < 720

pub data Answers { trip: Trip = Trip {}, lands_at: ClockTime = 14 * 60, layover: Layover = 70 }

pub data Report { stage: Stage, at: Minute, was_closed: Bool }

// If the stop had closed, she got as far as its queue and no farther.
pub fn Report.legs_taken(self) -> List<Leg> {
  if @was_closed { @stage.approach } else { @stage.legs() }
}

pub type Journey {
  pub readonly answers: Answers,
  pub delay: Delay = 0,
  pub readonly reports: List<Report> = [],
}
  claim every i in 1..@reports.size { @reports[i - 1].at <= @reports[i].at }

pub Journey is Json

pub fn Journey.new(answers: Answers) -> Journey { Journey { answers } }

pub fn Journey.departure(self) -> Int { @answers.layover + @delay }

// The time of her latest report, which is the only clock that the advice goes by.
pub fn Journey.now(self) -> Minute { @reports.last()?.at else 0 }

pub fn Journey.left(self) -> Int { @departure() - @now() }

pub fn Journey.time(self, minute: Int) -> Text { clock.show(@answers.lands_at, minute) }

pub fn Journey.legs_taken(self) -> List<Leg> { @reports.flat_map(report => report.legs_taken()) }

pub fn Journey.standing(self) -> Standing { after_all(@answers.trip.on_landing(), @legs_taken()) }

pub fn Journey.has_boarded(self) -> Bool {
  place = @standing().place
  Onward.all.any(flight => flight.plane == place)
}

// Records that she finished a stage. Returns false if that's earlier than her last report.
pub fn Journey.report(edit self, take stage: Stage, at: Minute) -> Bool {
  spec purpose = (old stage).stop()?.purpose
  spec left = old @departure() - at
  spec was_closed = (purpose == :drop_bag and left < 35) or (purpose == :board and left < 15)
  claim result == (at >= old @now())
  claim if result {
    @reports == old @reports + [Report { stage: old stage, at, was_closed }]
  } else {
    identical(self, old self)
  }

  if at < @now() { return false }
  is_late =
    stage.queue is some(queue) and closes(queue) is some(early) and at > @departure() - early
  @reports.push(Report { stage, at, was_closed: is_late })
  true
}

pub fn Journey.undo(edit self) { _ = @reports.pop() }

// This is the one answer that can change on the way. The others would rewrite where she has been.
pub fn Journey.set_walking(edit self, walking: Walking) { @answers.trip.walking = walking }
