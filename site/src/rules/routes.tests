import ./trip { Walking }

test "stairs are refused to someone who can't use them, and the lift isn't" {
  standing = Standing { place: :passport_hall, has_pass: true, bag: :settled }
  step_free = Trip { walking: Walking { avoids_stairs: true } }
  stairs = Leg { link: :gallery_stairs, is_backward: true }
  expect may_take(Trip {}, standing, stairs)
  expect not may_take(step_free, standing, stairs)
  expect may_take(step_free, standing, Leg { link: :gallery_lift, is_backward: true })
}

test "security wants a boarding pass and no suitcase" {
  ready = Standing { place: :departures_hall, has_pass: true, bag: :settled }
  security = Leg { link: :main_security }
  expect may_take(Trip {}, ready, security)
  expect not may_take(Trip {}, Standing { ..ready, has_pass: false }, security)
  expect not may_take(Trip {}, Standing { ..ready, bag: :in_hand }, security)
}

test "the re-check belt only takes a bag that's tagged through" {
  standing = Standing { place: :recheck_belt, has_pass: false, bag: :in_hand }
  recheck = Leg { link: :bag_recheck }
  expect may_take(Trip { bags: :tagged_through }, standing, recheck)
  expect not may_take(Trip { bags: :tagged_here }, standing, recheck)
  expect after(standing, recheck) == Standing { ..standing, bag: :settled }
}

test "bag drop wants a boarding pass" {
  standing = Standing { place: :bag_counters, has_pass: true, bag: :in_hand }
  expect may_take(Trip {}, standing, Leg { link: :bag_drop })
  expect not may_take(Trip {}, Standing { ..standing, has_pass: false }, Leg { link: :bag_drop })
}

test "a gate only takes those who are on its flight" {
  standing = Standing { place: :gate_a6, has_pass: true, bag: :settled }
  expect may_take(Trip { onward: :kirkholm }, standing, Leg { link: :board_a6 })
  expect not may_take(Trip { onward: :port_ellery }, standing, Leg { link: :board_a6 })
}
