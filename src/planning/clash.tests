import ../testing/candidates { visit }

test "a spoiler clashes on or before the day of the study that it spoils" {
  doors = visit("doors", 10, spoilers: ["rooms"])
  rooms = each(visit("rooms", 9), visit("rooms", 10, hour: 8), visit("rooms", 10, hour: 23))
  expect doors.clash_with(rooms) == :too_late and rooms.clash_with(doors) == :too_early
  expect doors.clash_with(visit("rooms", 11, hour: 0)) is none
}

test "other studies only clash if they overlap" {
  doors = visit("doors", 10)
  expect doors.clash_with(visit("hands", 10)) == :overlaps
  expect doors.clash_with(visit("hands", 10, hour: each(9, 11))) is none
}

test "two studies are too close if they don't overlap, and the gap is less than the rest" {
  (doors, hands) = (visit("doors", 10), visit("hands", 10, hour: each(8, 12)))
  expect not doors.is_too_close_to(hands, 60m) and doors.is_too_close_to(hands, 61m)

  touching = visit("hands", 10, hour: each(9, 11))
  expect not doors.is_too_close_to(touching, 0m) and doors.is_too_close_to(touching, 1m)
  expect not doors.is_too_close_to(each(visit("hands", 10), visit("doors", 10, hour: 11)), 240m)
}
