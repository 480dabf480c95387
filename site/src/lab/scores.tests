fn tray(count: Size, cells: Int, out_of: Int = 100) -> List<Share> {
  List.filled(count, Share { cells, out_of })
}

test "shares are compared unrounded, whatever the lengths of their edges" {
  expect Score.of(tray(1, 1, out_of: 3), tray(1, 333, out_of: 999)).halves == 1
  expect Score.of(tray(1, 1, out_of: 3), tray(1, 333, out_of: 1000)).halves == 2
  expect Score.of(tray(1, 333, out_of: 1000), tray(1, 1, out_of: 3)).halves == 0
}

test "each dish meets each control" {
  expect Score.of(tray(15, 30) + tray(5, 5), tray(18, 10) + tray(2, 30)).halves
    == 2 * 15 * 18 + 15 * 2
}

test "a verdict takes 310 or more, or 90 or less" {
  expect [0, 180, 181, 400, 619, 620, 800].map(halves => Score { halves }.verdict())
    == [:worse, :worse, :unclear, :unclear, :unclear, :better, :better]
}

test leader {
  [3, 9, 8, 0, 0] => 1
  [9, 9, 8, 0, 0] => none
  [4, 4, 4, 4, 5] => 4
  [0, 0, 0, 0, 0] => none
}

// With luck alone, every order of the 40 shares is as likely as any other, so this counts them.
// It leaves out ties, which narrow the spread of the scores.
test "luck alone gives one of five colors a verdict in under 2% of trials" {
  // `orders[d][s]` counts the orders so far that have d dishes, which score s.
  var orders = List.filled(tray_size + 1, List.filled(pair_count + 1, 0))
  orders[0][0] = 1
  for placed in 0..2 * tray_size {
    for dishes in reverse max(placed - tray_size, 0)..min(placed + 1, tray_size) {
      beaten = placed - dishes
      for score in 0..=pair_count - beaten {
        orders[dishes + 1][score + beaten] += orders[dishes][score]
      }
    }
  }

  all = orders[tray_size]
  flukes = List.filled_by(all.size, score => {
    if Score { halves: 2 * score }.verdict() is :unclear { 0 } else { all[score] }
  })

  expect all.sum() == 137_846_528_820 and 0 < 5 * flukes.sum() * 100 < 2 * all.sum()
}
