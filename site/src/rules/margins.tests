import ./trip { Walking }

// Bag drop takes 2, 4 or 10 minutes. After it come 2 + 5 of walking, and 6, 9 or 12 at security.
const from_bag_drop: List<Leg> = [
  Leg { link: :bag_drop },
  Leg { link: :west_aisle },
  Leg { link: :west_security },
  Leg { link: :pier_a },
  Leg { link: :board_a6 },
]

test "the margin is that of whichever deadline is closer" {
  expect margin(from_bag_drop, Trip {}, :longest, 50) == 50 - 35 - 10

  // A slow walk takes 3 + 8, which makes it the gate.
  slow = Trip { walking: Walking { pace: :slow } }
  expect margin(from_bag_drop, slow, :longest, 50) == 50 - 15 - (10 + 3 + 12 + 8)
  expect margin(from_bag_drop, slow, :shortest, 30) == -7
}

test "a route with no deadline has no margin" {
  expect margin([], Trip {}, :usual, 50) is none
  expect margin(from_bag_drop[1..4], Trip {}, :usual, -5) is none
}
