import ../wander { rectangle }

test "weaving gets twice what has been spent, and the trail then gets half of that" {
  floor = Floor(rectangle(5, 2))
  var schedule = Schedule(floor, Part { cells: floor.all_numbers(), entry: none, exit: none })
  expect not schedule.is_due(319) and schedule.is_due(320)
  expect schedule.take_turn(400) == 800 and schedule.effort_until_due(1200) == 400
  expect not schedule.is_due(1599) and schedule.is_due(1600)
}

test "a schedule without weaving is never due" (spent: Size) {
  schedule = Schedule.without_weaving()
  expect not schedule.is_due(spent) and schedule.effort_until_due(spent) is none
}
