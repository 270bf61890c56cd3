fn hour(number: Int) -> Moment { Moment.epoch() + 1h * number }

test "the waits are 20 hours, then 3, 7 and 21 days, and then 60 each time" {
  var wait = after_right_answer(none, hour(0))
  expect wait.ends == hour(20)
  for days in [3, 7, 21, 60, 60, 60] {
    passed_at = wait.ends
    wait = after_right_answer(wait, passed_at)
    expect wait.ends - passed_at == 24h * days
  }
}

test "an early answer moves nothing, even if the clock has been set back" {
  wait = after_right_answer(none, hour(0))
  expect after_right_answer(wait, each(hour(-100), hour(0), hour(20) - 1us)) == wait
}

test "a late answer passes one check, and the next wait starts from it" {
  expect after_right_answer(after_right_answer(none, hour(0)), hour(9_000))
    == Wait { stage: :passed_once, ends: hour(9_072) }
}
