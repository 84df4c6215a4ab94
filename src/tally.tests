test "a percentage is reached on the first day with that many trials done" {
  tally = Tally { on_time: 7, late: 3, finishes: Map.of_pairs([(9, 3), (2, 1), (4, 6)]), jobs: [] }
  expect [1, 10, 11, 70, 71, 100].map(percent => tally.day_reaching(percent)) == [2, 2, 4, 4, 9, 9]
  expect [1, 2, 3, 4, 9].map(day => tally.finished_by(day)) == [0, 1, 1, 7, 10]
}
