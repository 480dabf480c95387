test "a band runs along its top and back along its bottom" {
  history = [
    Census { clock: 0, edge: Tally { counts: [1, 1, 1, 1, 1] } },
    Census { clock: 1650, edge: Tally { counts: [1, 6, 3, 0, 0] } },
  ]

  expect band(history, :gold) == "0.0,20.0 50.0,10.0 50.0,70.0 0.0,40.0"
  expect band([], :gold) == ""
}
