fn at_main_security(wait: WaitMinutes) -> List<u16> {
  Queues.all.map(queues => minutes_with_wait(:main_security, wait, queues))
}

test "a wait above the usual time raises all three times by the excess" {
  expect at_main_security(7) == [3, 7, 20]
  expect at_main_security(8) == [4, 8, 21]
  expect at_main_security(25) == [21, 25, 38]
  expect at_main_security(120) == [116, 120, 133]
}

test "a wait below the usual time lowers only that, and no further than the shortest" {
  expect at_main_security(6) == [3, 6, 20]
  expect at_main_security(each(3, 2, 0)) == [3, 3, 20]
}

test "a wait replaces its queue's last, and no other" {
  var conditions = Conditions()
  conditions.set_wait(:main_security, 25)
  conditions.set_wait(:west_security, 10)
  conditions.set_wait(:main_security, 0)
  expect conditions.wait_at(:main_security) == 0 and conditions.wait_at(:west_security) == 10
  for link in [Link.main_security, :west_security] { conditions.set_wait(link, none) }
  expect conditions == Conditions()
}

test "a shut queue keeps its wait, and shutting it twice takes one opening" {
  var conditions = Conditions()
  conditions.set_wait(:customs, 5)
  for _ in 0..2 { conditions.set_shut(:customs, true) }
  expect conditions.is_shut(:customs) and not conditions.is_shut(:reclaim)
  conditions.set_shut(:customs, false)
  expect not conditions.is_shut(:customs) and conditions.wait_at(:customs) == 5
}

test "a save can't hold a wait or a closure that she couldn't have entered" {
  expect json.try_decode<Conditions>(
    `{"waits":[{"link":"kiosk","minutes":120}],"shut":["shuttle"]}`
  ) is not none
  expect json.try_decode<Conditions>(
    each(
      `{"waits":[{"link":"kiosk","minutes":121}]}`,
      `{"waits":[{"link":"shuttle","minutes":5}]}`,
      `{"shut":["tunnel"]}`,
      `{"shut":["leave_e7"]}`,
    )
  ) is none
}
