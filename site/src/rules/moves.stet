// Lists everything that a passenger could do next, from anywhere, for the search to try.
import ../airport/links { Leg, Link }
import ../airport/places { Place }
import ./routes { may_take }
import ./trip { Bag, Standing, Trip }

// A leg, and the standing that it's taken from.
pub data Move { standing: Standing, leg: Leg }

pub spec fn Move.is_allowed(self, trip: Trip) -> Bool { may_take(trip, @standing, @leg) }

fn standings_at(place: Place) -> List<Standing> {
  claim every standing: Standing { result.has(standing) == (standing.place == place) }

  Bag.all.flat_map(bag => [false, true].map(has_pass => Standing { place, has_pass, bag }))
}

pub fn all_standings() -> List<Standing> {
  claim every standing: Standing { result.has(standing) }

  var standings = List<Standing>()
  for at, place in Place.all {
    invariant every standing: Standing {
      if Int(standing.place) < at { standings.has(standing) }
    }

    standings += standings_at(place)
  }

  standings
}

fn moves_by(leg: Leg, trip: Trip) -> List<Move> {
  claim every move in result { move.is_allowed(trip) }
  claim every move: Move {
    if move.leg == leg and move.is_allowed(trip) { result.has(move) }
  }

  var moves = List<Move>()
  standings = standings_at(leg.start())
  for at, standing in standings {
    invariant every move: Move {
      if move.leg == leg and move.is_allowed(trip) and standings[..at].has(move.standing) {
        moves.has(move)
      }
    }

    if may_take(trip, standing, leg) { moves.push(Move { standing, leg }) }
  }

  moves
}

pub fn allowed_moves(trip: Trip) -> List<Move> {
  claim every move in result { move.is_allowed(trip) }
  claim every move: Move {
    if move.is_allowed(trip) { result.has(move) }
  }

  var moves = List<Move>()
  for at, link in Link.all {
    invariant every move: Move {
      if Int(move.leg.link) < at and move.is_allowed(trip) { moves.has(move) }
    }

    moves += moves_by(Leg { link }, trip)
    moves += moves_by(Leg { link, is_backward: true }, trip)
  }

  moves
}
