const three_pictures = Schedule { turns: 3 }

fn seconds_left_at(times: [F64]) -> List<Int> {
  times.map(time => three_pictures.seconds_left_at(time) else 0)
}

expect seconds_left_at([-5.0, -4.01, -4.0, -0.01]) == [5, 5, 4, 1]
expect seconds_left_at([3.0, 3.5, 4.0, 5.99, 9.0, 11.5]) == [3, 3, 2, 1, 3, 1]
expect three_pictures.seconds_left_at(each(0.0, 2.5, 2.99, 6.0, 12.0, 15.5, 18.5)) is none
expect Schedule {}.seconds_left_at(each(0.0, 3.5)) is none

test "the zeros are a gap apart, and the show ends 6.5 seconds after the last" {
  expect three_pictures.start() == -5.0 and three_pictures.end() == 18.5
  expect List.filled_by(3, turn => three_pictures.zero(turn)) == [0.0, 6.0, 12.0]
  expect Schedule { gap: :eight, turns: 5 }.end() == 38.5
  expect Schedule { gap: :four }.end() == 6.5
}

test "a picture burns faster only if the next one's zero comes too soon" {
  schedules = Gap.all.map(gap => Schedule { gap, turns: 2 })
  expect schedules.map(it => F64(it.burn(0))) == [4.0, 6.0, 6.5]
  expect schedules.all(it => it.burn(1) == 6.5)
}

test "the nearest zero is the earlier one in a tie" {
  expect [-5.0, 0.0, 3.0, 3.05, 6.0, 9.0, 9.05, 18.5].map(time => three_pictures.nearest_zero(time))
    == [0.0, 0.0, 0.0, 6.0, 6.0, 6.0, 12.0, 12.0]
  expect Schedule {}.nearest_zero(6.5) == 0.0
}
