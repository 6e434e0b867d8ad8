import ./units { longest_span }

const rise = Ramp { increment: 1, interval: 720, first_wait: 720, target: 21 }

test "a ramp moves on the minute that each interval ends" {
  (elapsed, temperature, wait) = each((0, 18, 720), (719, 18, 1), (720, 19, 720), (2159, 20, 1))
  expect temperature_after(rise, 18, elapsed) == Degrees(temperature)
  expect wait_for_next_move(rise, elapsed) == wait
}

expect length(rise, 18) == 2160
expect temperature_after(rise, 18, 2160) == 21
expect temperature_after(rise, 18, longest_span) == 21

test "a falling ramp's last move stops at the target" {
  fall = Ramp { increment: 2, interval: 60, first_wait: 5, target: -0.5 }
  expect temperature_after(fall, 4, 4) == 4
  expect temperature_after(fall, 4, 5) == 2
  expect temperature_after(fall, 4, 124) == 0
  expect temperature_after(fall, 4, 125) == -0.5
  expect length(fall, 4) == 125
}
