test "a collector's four habits all look different" (collector: Collector) {
  expect Set.of(Habit.all.map(habit => collector.gesture(habit))).size == 4
}

test "nobody takes two seats" (programme: Programme, seed: u32) {
  expect Set.of(invite(programme, seed)).size == programme.seat_count
}
