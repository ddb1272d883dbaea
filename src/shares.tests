test "a booking that was saved as just a count has whole-hour windows" {
  room = Booking.upgrade(4_990).room(5_000)
  expect [room[1], room[30], room[59], room[60]] == [83, 2_500, 4_916, 10]
}
