// A passenger's answers, and what she has reported since she landed.
// The claims' 35 and 15 are the two deadlines, written out on purpose, as deadlines.stet explains.
import json { Json }
import ../airport/links { Leg }
import ../airport/places { Place }
import ./clock { ClockTime }
import ./conditions { Conditions }
import ./deadlines { closes }
import ./guide { Advice, Guide }
import ./routes {
  after, after_all, end_of, is_path, may_take, may_take_all, paths_are_walkable, paths_join,
  hindrances_add_no_paths,
}
import ./stages { Stage }
import ./trip { Standing, Trip, Walking }

pub const shortest_layover = 20
pub const longest_layover = 180
pub const longest_delay = 180

pub type Layover = Int where shortest_layover <= it <= longest_layover
pub type Delay = Int where 0 <= it <= longest_delay

// Minutes since landing, as far as a clock can tell them from a time before it.
pub type Minute = Int where 0 <= it < 720
pub const last_minute: Minute = 719

pub data Answers { trip: Trip = Trip {}, lands_at: ClockTime = 14 * 60, layover: Layover = 70 }

pub data Report { stage: Stage, at: Minute, was_closed: Bool }

// If the stop had closed, she got as far as its queue and no farther.
pub spec fn Report.passed(self) -> [Leg] {
  if @was_closed { @stage.approach } else { @stage.all_legs() }
}

spec fn Report.keeps_rules(self, trip: Trip, departure: Int) -> Bool {
  every leg in @passed() {
    (not trip.walking.avoids_stairs or leg.link.way != :stairs)
      and not trip.conditions.is_shut(leg.link)
      and (not leg.is_for(:drop_bag) or @at <= departure - 35)
      and (not leg.is_for(:board) or @at <= departure - 15)
  }
}

pub spec fn way_of(reports: [Report]) -> [Leg] { reports.flat_map(report => report.passed()) }

fn legs_of(reports: [Report]) -> List<Leg> {
  claim result == way_of(reports)

  var legs = List<Leg>()
  for report in reports {
    legs += if report.was_closed { report.stage.approach } else { report.stage.legs() }
  }

  legs
}

// This doesn't call `legs_of`, since code that builds a list isn't known to return.
fn is_one_path(trip: Trip, reports: [Report]) -> Bool {
  claim result == is_path(trip, trip.on_landing(), way_of(reports))

  var standing = trip.on_landing()
  for at, report in reports {
    invariant is_path(trip, standing, way_of(reports[at..]))
      == is_path(trip, trip.on_landing(), way_of(reports))

    approach = report.stage.approach
    spec rest = report.passed()[approach.size..] + way_of(reports[at + 1..])
    prove way_of(reports[at..]) == approach + rest
    proof paths_join(trip, standing, approach, rest)
    if not may_take_all(trip, standing, approach) { return false }
    standing = after_all(standing, approach)
    if not report.was_closed and report.stage.queue is some(queue) {
      if not may_take(trip, standing, queue) { return false }
      standing = after(standing, queue)
    }
  }

  true
}

pub type Journey {
  pub readonly answers: Answers,
  pub readonly delay: Delay = 0,
  pub readonly reports: List<Report> = [],
}
  claim every i in 1..@reports.size { @reports[i - 1].at <= @reports[i].at }
  // Her reports make one path from her plane. It may have stairs from before she gave them up.
  claim is_one_path(@answers.trip.unhindered(), @reports)
  // No change rewrites a report, and a new one keeps the rules as they stand when it's made.
  claim every method {
    every i, report in @reports {
      if i < old @reports.size {
        report == (old @reports)[i]
      } else {
        report.keeps_rules(old @answers.trip, old @answers.layover + old @delay)
      }
    }
  }

pub Journey is Json

// What she found on an earlier journey isn't carried over.
pub fn Journey.new(answers: Answers) -> Journey {
  claim result.answers == Answers { ..answers, trip: answers.trip.as_listed() }
  claim result.delay == 0 and result.reports.is_empty()

  Journey { answers: Answers { ..answers, trip: answers.trip.as_listed() } }
}

pub fn Journey.departure(self) -> Int { @answers.layover + @delay }

// The time of her latest report, which is the only clock that the advice goes by.
pub fn Journey.now(self) -> Minute { @reports.last()?.at else 0 }

pub fn Journey.left(self) -> Int {
  claim @now() == (@reports.last()?.at else 0) and @now() + result == @answers.layover + @delay

  @departure() - @now()
}

pub fn Journey.time(self, minute: Int) -> Text { clock.show(@answers.lands_at, minute) }

pub fn Journey.legs_taken(self) -> List<Leg> {
  claim result == way_of(@reports)

  legs_of(@reports)
}

pub spec fn Journey.end(self) -> Standing { end_of(@answers.trip.on_landing(), way_of(@reports)) }

pub fn Journey.standing(self) -> Standing {
  claim result == @end()

  after_all(@answers.trip.on_landing(), @legs_taken())
}

// Saying where she is doesn't count as a stop.
pub fn Journey.stops_made(self) -> Int { @reports.count(report => report.stage.kind() != :place) }

pub spec fn Journey.end_after(self, count: Size) -> Standing {
  require count <= @reports.size

  end_of(@answers.trip.on_landing(), way_of(@reports[..count]))
}

// Where she was once she had made this many reports.
pub fn Journey.place_after(self, count: Size) -> Place {
  require count <= @reports.size
  claim result == @end_after(count).place

  after_all(@answers.trip.on_landing(), legs_of(@reports[..count])).place
}

// The way that she has come since then.
pub fn Journey.legs_since(self, count: Size) -> List<Leg> {
  require count <= @reports.size
  claim result == way_of(@reports[count..])
  claim is_path(@answers.trip.unhindered(), @end_after(count), result)
  claim end_of(@end_after(count), result) == @end()

  spec trip = @answers.trip
  spec before = way_of(@reports[..count])
  prove way_of(@reports) == before + way_of(@reports[count..])
  proof paths_join(trip.unhindered(), trip.on_landing(), before, way_of(@reports[count..]))
  legs_of(@reports[count..])
}

pub fn Journey.has_boarded(self) -> Bool { @standing().is_aboard() }

// The advice as of her latest report. There's none once she has boarded, and always some till then.
pub fn Journey.advice(self, guide: Guide) -> Advice? {
  require guide.trip == @answers.trip
  claim (result is none) == @end().is_aboard()
  claim if result is some(advice) { advice == guide.advise(@end(), @left()) }
  claim never panics
  claim terminates

  if @has_boarded() { none } else { guide.advise(@standing(), @left()) }
}

// Records that she finished a stage. Returns false if that's earlier than her last report, or if
// she can't take that stage from where she is.
pub fn Journey.report(edit self, take stage: Stage, at: Minute) -> Bool {
  spec purpose = (old stage).stop()?.purpose
  spec left = old @departure() - at
  spec was_closed = (purpose == :drop_bag and left < 35) or (purpose == :board and left < 15)
  claim result == (at >= old @now() and is_path(@answers.trip, old @end(), (old stage).all_legs()))
  claim @answers == old @answers and @delay == old @delay
  claim if result {
    @reports == old @reports + [Report { stage: old stage, at, was_closed }]
  } else {
    identical(self, old self)
  }

  claim if result {
    @end()
      == end_of(old @end(), if was_closed { (old stage).approach } else { (old stage).all_legs() })
  }

  if at < @now() or not may_take_all(@answers.trip, @standing(), stage.legs()) { return false }
  is_late =
    stage.queue is some(queue) and closes(queue) is some(early) and at > @departure() - early
  report = Report { stage, at, was_closed: is_late }
  proof {
    trip = @answers.trip
    if report.stage.queue is some(queue) {
      paths_join(trip, @end(), report.stage.approach, [queue])
    }

    paths_are_walkable(trip, @end(), report.passed())
    hindrances_add_no_paths(trip, @end(), report.passed())
    paths_join(trip.unhindered(), trip.on_landing(), way_of(@reports), report.passed())
  }

  @reports.push(report)
  true
}

pub fn Journey.undo(edit self) {
  claim @reports == (old @reports)[..max(old @reports.size - 1, 0)]
  claim @answers == old @answers and @delay == old @delay

  last = @reports.pop() else return
  spec trip = @answers.trip
  proof paths_join(trip.unhindered(), trip.on_landing(), way_of(@reports), last.passed())
}

pub fn Journey.set_delay(edit self, delay: Delay) {
  claim @delay == delay and @answers == old @answers and @reports == old @reports

  @delay = delay
}

// This is the one answer that can change on the way. The others would rewrite where she has been.
pub fn Journey.set_walking(edit self, walking: Walking) {
  claim @answers == Answers { ..old @answers, trip: Trip { ..old @answers.trip, walking } }
  claim @delay == old @delay and @reports == old @reports

  @answers.trip.walking = walking
}

pub fn Journey.set_conditions(edit self, conditions: Conditions) {
  claim @answers == Answers { ..old @answers, trip: Trip { ..old @answers.trip, conditions } }
  claim @delay == old @delay and @reports == old @reports

  @answers.trip.conditions = conditions
}
