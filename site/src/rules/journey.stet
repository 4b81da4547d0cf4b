// A passenger's answers, and what she has reported since she landed.
import json { Json }
import ../airport/flights { Onward }
import ../airport/links { Leg }
import ./clock { ClockTime }
import ./deadlines { closes }
import ./routes {
  after, after_all, end_of, is_path, may_take, may_take_all, paths_join, stairs_only_add_paths,
}
import ./stages { Stage }
import ./trip { Standing, Trip, Walking }

pub const shortest_layover = 20
pub const longest_layover = 180
pub const longest_delay = 180

pub type Layover = Int where shortest_layover <= it <= longest_layover
pub type Delay = Int where 0 <= it <= longest_delay

// Minutes since landing, as far as a clock can tell them from a time before it.
pub type Minute = Int where 0 <= it < 720

pub data Answers { trip: Trip = Trip {}, lands_at: ClockTime = 14 * 60, layover: Layover = 70 }

pub data Report { stage: Stage, at: Minute, was_closed: Bool }

// If the stop had closed, she got as far as its queue and no farther.
pub spec fn Report.passed(self) -> [Leg] {
  if @was_closed { @stage.approach } else { @stage.all_legs() }
}

pub spec fn way_of(reports: [Report]) -> [Leg] { reports.flat_map(report => report.passed()) }

fn legs_of(reports: [Report]) -> List<Leg> {
  claim result == way_of(reports)

  var legs = List<Leg>()
  for report in reports {
    legs += if report.was_closed { report.stage.approach } else { report.stage.legs() }
  }

  legs
}

// This doesn't call `legs_of`, since code that builds a list isn't known to return.
fn is_one_path(trip: Trip, reports: [Report]) -> Bool {
  claim result == is_path(trip, trip.on_landing(), way_of(reports))

  var standing = trip.on_landing()
  for at, report in reports {
    invariant is_path(trip, standing, way_of(reports[at..]))
      == is_path(trip, trip.on_landing(), way_of(reports))

    approach = report.stage.approach
    spec rest = report.passed()[approach.size..] + way_of(reports[at + 1..])
    prove way_of(reports[at..]) == approach + rest
    proof paths_join(trip, standing, approach, rest)
    if not may_take_all(trip, standing, approach) { return false }
    standing = after_all(standing, approach)
    if not report.was_closed and report.stage.queue is some(queue) {
      if not may_take(trip, standing, queue) { return false }
      standing = after(standing, queue)
    }
  }

  true
}

pub type Journey {
  pub readonly answers: Answers,
  pub delay: Delay = 0,
  pub readonly reports: List<Report> = [],
}
  claim every i in 1..@reports.size { @reports[i - 1].at <= @reports[i].at }
  // Her reports join up into one path from her plane. She may have used stairs before she gave them
  // up.
  claim is_one_path(@answers.trip.with_stairs(), @reports)

pub Journey is Json

pub fn Journey.new(answers: Answers) -> Journey { Journey { answers } }

pub fn Journey.departure(self) -> Int { @answers.layover + @delay }

// The time of her latest report, which is the only clock that the advice goes by.
pub fn Journey.now(self) -> Minute { @reports.last()?.at else 0 }

pub fn Journey.left(self) -> Int { @departure() - @now() }

pub fn Journey.time(self, minute: Int) -> Text { clock.show(@answers.lands_at, minute) }

pub fn Journey.legs_taken(self) -> List<Leg> {
  claim result == way_of(@reports)

  legs_of(@reports)
}

pub spec fn Journey.end(self) -> Standing { end_of(@answers.trip.on_landing(), way_of(@reports)) }

pub fn Journey.standing(self) -> Standing {
  claim result == @end()

  after_all(@answers.trip.on_landing(), @legs_taken())
}

pub fn Journey.has_boarded(self) -> Bool { @standing().is_aboard() }

// Records that she finished a stage. Returns false if that's earlier than her last report, or if
// she can't take that stage from where she is.
pub fn Journey.report(edit self, take stage: Stage, at: Minute) -> Bool {
  spec purpose = (old stage).stop()?.purpose
  spec left = old @departure() - at
  spec was_closed = (purpose == :drop_bag and left < 35) or (purpose == :board and left < 15)
  claim result == (at >= old @now() and is_path(@answers.trip, old @end(), (old stage).all_legs()))
  claim @answers == old @answers and @delay == old @delay
  claim if result {
    @reports == old @reports + [Report { stage: old stage, at, was_closed }]
  } else {
    identical(self, old self)
  }

  if at < @now() or not may_take_all(@answers.trip, @standing(), stage.legs()) { return false }
  is_late =
    stage.queue is some(queue) and closes(queue) is some(early) and at > @departure() - early
  report = Report { stage, at, was_closed: is_late }
  proof {
    trip = @answers.trip
    if report.stage.queue is some(queue) {
      paths_join(trip, @end(), report.stage.approach, [queue])
    }

    stairs_only_add_paths(trip, @end(), report.passed())
    paths_join(trip.with_stairs(), trip.on_landing(), way_of(@reports), report.passed())
  }

  @reports.push(report)
  true
}

pub fn Journey.undo(edit self) {
  claim @reports == (old @reports)[..max(old @reports.size - 1, 0)]
  claim @answers == old @answers and @delay == old @delay

  last = @reports.pop() else return
  spec trip = @answers.trip
  prove way_of(old @reports) == way_of(@reports) + last.passed()
  proof paths_join(trip.with_stairs(), trip.on_landing(), way_of(@reports), last.passed())
}

// This is the one answer that can change on the way. The others would rewrite where she has been.
pub fn Journey.set_walking(edit self, walking: Walking) { @answers.trip.walking = walking }
