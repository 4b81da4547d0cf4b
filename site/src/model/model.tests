// A plain model of a journey, for the tests to compare the guide with. It reads the airport's
// tables and calls none of the rules. It searches forward in time, where the guide works back. It
// has its own copy of each rule and number on purpose, so that one slip can't change both.
import ../airport/links { Leg, Link }
import ../airport/stops { Queues }
import ../rules/guide { Verdict }
import ../rules/journey { Answers }
import ../rules/trip { Standing, Trip }

// `stops` has where she was after each report, and when, beginning with her landing.
// `footsteps` has the legs by which each report moved her.
pub data Model {
  trip: Trip,
  departure: Int,
  stops: List<(Standing, Int)>,
  footsteps: List<List<Leg>> = [],
  waits: Map<Link, Int> = Map(),
  shut: Set<Link> = Set(),
}

pub fn Model.new(answers: Answers) -> Model {
  trip = answers.trip
  enters_country = trip.inbound != :inverlay and trip.onward is :kirkholm | :port_ellery
  collects = trip.bags == :tagged_here or (trip.bags == :tagged_through and enters_country)
  landed = Standing {
    place: trip.inbound.plane,
    has_pass: trip.has_pass,
    bag: if collects { :on_belt } else { :settled },
  }

  Model { trip, departure: answers.layover, stops: [(landed, 0)] }
}

pub fn Model.latest(self) -> (Standing, Int) { @stops[@stops.size - 1] }

// Where a leg leaves her, or none if she isn't allowed to take it.
pub fn Model.step(self, her: Standing, leg: Leg) -> Standing? {
  link = leg.link
  (from, to) = if leg.is_backward { (link.to, link.from) } else { (link.from, link.to) }
  if from != her.place or (leg.is_backward and link.way is :queue(_) | :exit_doors) { return none }
  if link.way == :stairs and @trip.walking.avoids_stairs { return none }
  if @shut.has(link) { return none }
  moved = Standing { ..her, place: to }
  :queue(stop) = link.way else return moved
  (is_served, served) = match stop {
    :plane_door | :arrivals_passport | :transfer_passport => (true, moved)
    :exit_passport | :transfer_security | :main_security | :west_security =>
      (her.has_pass and her.bag != :in_hand, moved)
    :reclaim => (her.bag == :on_belt, Standing { ..moved, bag: :in_hand })
    :customs => (her.bag != :on_belt, moved)
    :kiosk | :transfer_desk => (not her.has_pass, Standing { ..moved, has_pass: true })
    :bag_drop => (her.bag == :in_hand and her.has_pass, Standing { ..moved, bag: :settled })
    :bag_recheck =>
      (her.bag == :in_hand and @trip.bags == :tagged_through, Standing { ..moved, bag: :settled })
    :gate => (her.has_pass and her.bag == :settled and to == @trip.onward.plane, moved)
  }

  if is_served { served } else { none }
}

pub fn Model.minutes(self, link: Link, queues: Queues) -> Int {
  speed = [95, 70, 40][Int(@trip.walking.pace)]
  match link.way {
    :walk(meters) => (meters + speed - 1) / speed
    :stairs => [1, 1, 2][Int(@trip.walking.pace)]
    :exit_doors => 1
    :lift => [2, 3, 5][Int(queues)]
    :shuttle => [3, 4, 6][Int(queues)]
    :queue(stop) => {
      var times = [Int(stop.shortest), Int(stop.usual), Int(stop.longest)]
      wait = @waits.get(link) else times[1]
      if wait > stop.usual {
        for edit time in times { time += wait - stop.usual }
      }

      if wait < stop.usual { times[1] = max(wait, times[0]) }
      times[Int(queues)]
    }
  }
}

fn Model.is_closed(self, link: Link, at: Int) -> Bool {
  match link.way {
    :queue(:bag_drop) | :queue(:bag_recheck) => at > @departure - 35
    :queue(:gate) => at > @departure - 15
    else => false
  }
}

pub fn Model.can_board(self, start: Standing, now: Int, queues: Queues) -> Bool {
  var earliest = Map<Standing, Int>(), waiting = Deque<(Standing, Int)>()
  waiting.push_back((start, now))
  while waiting.pop_front() is some((her, at)) {
    if her.place == @trip.onward.plane { return true }
    if earliest.get(her) is some(known) and known <= at { continue }
    earliest[her] = at
    for link in Link.all {
      next = @step(her, Leg { link, is_backward: link.from != her.place }) else continue
      done_at = at + @minutes(link, queues)
      if not @is_closed(link, done_at) { waiting.push_back((next, done_at)) }
    }
  }

  false
}

pub fn Model.has_open_way(self, start: Standing) -> Bool {
  Model { ..self, departure: 100_000 }.can_board(start, 0, :usual)
}

pub fn Model.verdict(self) -> Verdict {
  (her, now) = @latest()
  if @can_board(her, now, :longest) { return :comfortable }
  if @can_board(her, now, :usual) { return :tight }
  if @can_board(her, now, :shortest) { :unlikely } else { :missed }
}

// Where she is if she says at this minute that she has taken these legs.
pub fn Model.follow(self, legs: [Leg], at: Int) -> Standing {
  var her = @latest().0
  for leg in legs {
    next = @step(her, leg) else panic("she was sent by {leg.link.name}, which she can't take")
    if not @is_closed(leg.link, at) { her = next }
  }

  her
}

pub fn Model.report(edit self, legs: [Leg], at: Int) {
  moves = legs.filter(leg => leg.link.from != leg.link.to and not @is_closed(leg.link, at))
  @stops.push((@follow(legs, at), at))
  @footsteps.push(moves)
}

// Wherever she could get without queueing, with the fewest minutes that it usually takes.
pub fn Model.within_reach(self, start: Standing) -> Map<Standing, Int> {
  var quickest = Map<Standing, Int>(), waiting = Deque<(Standing, Int)>()
  waiting.push_back((start, 0))
  while waiting.pop_front() is some((her, taken)) {
    if quickest.get(her) is some(known) and known <= taken { continue }
    quickest[her] = taken
    for link in Link.all {
      next = @step(her, Leg { link, is_backward: link.from != her.place }) else continue
      if link.way is not :queue(_) { waiting.push_back((next, taken + @minutes(link, :usual))) }
    }
  }

  quickest
}

// Each queue that she could join next, with the fewest minutes that it usually takes to get there.
pub fn Model.next_queues(self) -> Map<Link, Int> {
  var queues = Map<Link, Int>()
  for her, taken in @within_reach(@latest().0) {
    for link in Link.all {
      if link.way is :queue(_) and @step(her, Leg { link }) is not none { queues[link] = taken }
    }
  }

  queues
}

pub fn Model.can_reach_desk(self, start: Standing) -> Bool {
  door = Link.all.first_where(link => link.way == :queue(:plane_door) and link.from == start.place)
  indoors = Standing { ..start, place: door?.to else start.place }
  @within_reach(indoors).any((her, _) => her.place.is_transfer_desk())
}

// The minutes to the gate with each length of queue, and then those to bag drop.
pub type Times = [Int; 6]

pub fn Model.times_after(self, take times: Times, her: Standing, link: Link) -> Times {
  for i, queues in Queues.all {
    times[i] += @minutes(link, queues)
    if her.bag != :settled { times[i + 3] += @minutes(link, queues) }
  }

  times
}
