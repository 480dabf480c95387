import ../lab/samples

fn told(touched: [Size]) -> Text { kinship(Trace.of(samples.forked_dish().tree, touched)) }

test "one cell's line is counted in generations" {
  expect told([6]).starts_with("Its line goes back 4 generations to a founder.")
  expect told([1]).starts_with("This cell is a founder.")
}

test "two cells are told how far back their lines meet" {
  expect told([6, 5])
    == "Their most recent common ancestor was born in hour 2. That's 2 generations before A and 1 before B."
  expect told([2, 0])
    == "Their most recent common ancestor was dabbed in hour 0. That's 1 generation before A and 0 before B."
  expect told([6, 1]).starts_with("Their lines never meet")
}

test "a strain is named by its color and its rate" {
  expect strain_name(Strain { dye: :sky }) == "Sky"
  expect strain_name(Strain { dye: :gold, rate: 115 }) == "Gold, 15% faster"
  expect strain_name(Strain { dye: :mint, rate: 92, mutations: 2 })
    == "Mint with 2 mutations, 8% slower"
}

test "a score shows its half point" {
  expect score(Score { halves: 619 }) == "score 309.5 of 400"
  expect score(Score { halves: 620 }) == "score 310 of 400"
}
