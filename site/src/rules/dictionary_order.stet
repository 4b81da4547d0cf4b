// Orders runs of legs as a dictionary orders words, with the table of links as its alphabet.
// The page doesn't run this. ties.stet tries routes in this order, which shows that it leaves none
// out, and comes to an end.
import ../airport/links { Leg, Link }

// They're the same up to this position, and there the first ends, or takes an earlier link.
pub spec fn parts_at(one: [Leg], other: [Leg], at: Int) -> Bool {
  0 <= at <= one.size
    and at < other.size
    and one[..at] == other[..at]
    and (at == one.size or Int(one[at].link) < Int(other[at].link))
}

pub spec fn comes_before(one: [Leg], other: [Leg]) -> Bool {
  any at in 0..other.size { parts_at(one, other, at) }
}

// Say that `next` parts from `front` at its own last leg. A run that parts from `front` sooner, or
// there by no earlier link, doesn't come between them.
pub proof fn is_not_skipped(front: [Leg], next: [Leg], legs: [Leg], at: Int) {
  spec last = next.size - 1

  require parts_at(front, next, last) and parts_at(front, legs, at) and at <= last
  require at < last or next[at] == legs[at] or Int(next[at].link) < Int(legs[at].link)

  claim next == legs or comes_before(next, legs)

  if at == last and next[at] == legs[at] { prove next == legs or parts_at(next, legs, next.size) }
}

// A run of at most `longest` legs is read as a number, with a digit for each leg. This many numbers
// are enough for them all.
pub spec fn rank_limit(longest: Int) -> Int {
  claim result >= 1

  if longest <= 0 { 1 } else { (Link.all.size + 1) * rank_limit(longest - 1) }
}

pub spec fn rank(legs: [Leg], longest: Int) -> Int {
  claim 0 <= result < rank_limit(longest)

  if longest <= 0 { return 0 }
  first = legs.first() else return 0
  (Int(first.link) + 1) * rank_limit(longest - 1) + rank(legs[1..], longest - 1)
}

pub proof fn ranks_rise(one: [Leg], other: [Leg], longest: Int) {
  require comes_before(one, other) and other.size <= longest
  claim rank(one, longest) < rank(other, longest)

  if one.size > 0 and one[0] == other[0] {
    prove every at in 1..other.size {
      if parts_at(one, other, at) { parts_at(one[1..], other[1..], at - 1) }
    }

    ranks_rise(one[1..], other[1..], longest - 1)
  }
}
