import shading { Vec2, vec2 }
import ../rules/mix { Mix }
import ./marks { Mark }
import ./remix
import ./samples { dab, only, protocol_of, square, with_rate }
import ./scores { Verdict }
import ./strokes { Stroke }

fn run(given: Protocol, seed: Int = 0) -> Trial {
  var done = Trial { title: "", given, luck: samples.luck(seed) }
  for turn in 0..turn_count {
    (planned, luck) = done.plan(turn)
    done.outcomes.push(Frozen.of(Outcome { counted: Census.of(planned.grow(luck).dish) }))
  }

  done
}

// A trial whose turns ended with these counts.
fn ending_with(counts: [Census]) -> Trial {
  outcomes = counts.map(counted => Frozen.of(Outcome { counted }))
  Trial { title: "", given: protocol_of(:luck), luck: 0, outcomes }
}

// The color has this many cells in each edge of 1,000, and the next color has the rest.
fn with_shares(dye: Dye, dishes: [Int], controls: [Int]) -> Trial {
  ending_with(List.filled_by(40, turn => {
    var edge = Tally {}
    edge.counts[Int(dye)] = if turn % 2 == 0 { dishes[turn / 2] } else { controls[turn / 2] }
    edge.counts[(Int(dye) + 1) % 5] = 1000 - edge.counts[Int(dye)]
    Census { edge }
  }))
}

fn judged(done: Trial, dye: Dye) -> (F64, Verdict) {
  score = done.score(dye) else panic("it's complete")
  (F64(score.halves) / 2.0, score.verdict())
}

fn mean_share(done: Trial, tray: Tray, dye: Dye) -> F64 {
  done.standing(tray, dye).mean else panic("the tray has dishes")
}

fn all_counts(done: Trial) -> List<Census> { done.counts(:dishes) + done.counts(:controls) }

test "dishes and controls take turns, and each has its own luck" {
  expect [0, 1, 2, 13, 39].map(turn => name_of(turn))
    == ["Dish 1", "Control 1", "Dish 2", "Control 7", "Control 20"]
  given = protocol_of(:advantage)
  plans =
    [7, 8].flat_map(luck => List.filled_by(40, turn => Trial { title: "", given, luck }.plan(turn)))
  expect plans[0].0 == given and plans[1].0 == given.control() and plans[38].0 == given
  expect Set.of(plans.map(plan => plan.1)).size == 80
}

test "a score of 310 is better, 309.5 isn't clear and 90 is worse, for every color" {
  dye = Dye.all[each(0..5)]
  (steady, mixed) = (List.filled(20, 300), List.filled(15, 100) + [300] + List.filled(4, 500))
  expect judged(with_shares(dye, steady, mixed), dye) == (310.0, :better)
  expect judged(with_shares(dye, List.filled(19, 300) + [299], mixed), dye) == (309.5, :unclear)
  expect judged(with_shares(dye, mixed, steady), dye) == (90.0, :worse)
}

test "a trial that's part way has the figures of its finished dishes, and no scores" {
  edges: List<(List<Int>, F64)> = [
    ([30, 10, 0, 0, 0], 110.0), ([0, 8, 0, 0, 0], 100.0),
    ([0, 0, 0, 0, 0], 0.0), ([0, 0, 0, 0, 0], 0.0),
    ([400, 400, 0, 0, 0], 104.0), ([1, 3, 0, 0, 0], 100.0),
    ([1, 0, 0, 0, 0], 101.0),
  ]

  done =
    ending_with(edges.map(((counts, mean_rate)) => Census { edge: Tally { counts }, mean_rate }))
  expect done.standing(:dishes, :coral)
    == Standing { percents: [75.0, 0.0, 50.0, 100.0], mean: 56.25, leads: 2, losses: 1 }
  expect done.standing(:dishes, :gold)
    == Standing { percents: [25.0, 0.0, 50.0, 0.0], mean: 18.75, leads: 0, losses: 2 }
  expect done.standing(:controls, :gold).percents == [100.0, 0.0, 75.0]
  expect done.mean_rate(:dishes) == 105.0 and done.mean_rate(:controls) == 100.0
  expect done.score(:coral) is none
  expect ending_with([]).standing(:dishes, :gold)
    == Standing { percents: [], mean: none, leads: 0, losses: 0 }
}

test "Gold's slight advantage shows in at least 19 of 20 trials" {
  set_time_limit(15m)
  trials = List.filled_by(20, seed => run(protocol_of(:advantage), seed: seed))
  expect trials.flat_map(all_counts).all(counted => counted.cells == 92_845)
  expect 49.0 < trials.sum(done => mean_share(done, :dishes, :gold)) / 20.0 < 55.0
  expect 9.0 < trials.sum(done => mean_share(done, :controls, :gold)) / 20.0 < 13.0
  expect trials.count(done => judged(done, :gold).1 == :better) >= 19
}

test "pure luck gets a verdict in at most 3 of 20 trials" {
  set_time_limit(15m)
  trials = List.filled_by(20, seed => run(protocol_of(:luck), seed: seed))
  expect trials.count(done => Dye.all.any(dye => judged(done, dye).1 != :unclear)) <= 3
}

const two_dabs: List<Mark> = [dab(-60, only(:coral)), dab(60, only(:gold))]

test "the controls have the food too, so its color leads all 40" {
  set_time_limit(3m)
  food = Mark.food(Stroke { from: vec2(-60, -140), to: vec2(-60, 140), radius: 9 })
  done = run(protocol_of(:empty, added: two_dabs + [food]))
  expect done.given.dyes() == [:coral, :gold]
  for tray in Tray.all {
    expect done.standing(tray, :coral).leads == 20 and 55.0 < mean_share(done, tray, :coral) < 59.0
  }
}

test "a dab that's 30% faster scores 400, and its rival 0" {
  set_time_limit(3m)
  faster = remix.of(two_dabs, with_rate(only(:gold), :gold, 130))
  done = run(protocol_of(:empty, added: faster))
  expect 59.0 < mean_share(done, :dishes, :gold) < 63.0
    and 48.0 < mean_share(done, :controls, :gold) < 52.0
  expect judged(done, :gold) == (400.0, :better) and judged(done, :coral) == (0.0, :worse)
}

test "colors in pens of their own tie in every dish, whatever their rates" {
  set_time_limit(3m)
  dabs = [dab(-70, with_rate(only(:gold), :gold, 130)), dab(70, only(:coral))]
  done = run(protocol_of(:empty, added: square(vec2(-70, 0), 30) + square(vec2(70, 0), 30) + dabs))
  expect all_counts(done)
    .all(counted => counted.cells == 6866 and counted.edge.counts == [230, 230, 0, 0, 0])
  for dye in [Dye.coral, Dye.gold] {
    expect judged(done, dye) == (200.0, :unclear)
      and Tray.all.all(tray => done.standing(tray, dye).leads == 0)
  }
}

test "a trial of a buried dab ends, with no rate, no leader and 0% for every color" {
  done =
    run(protocol_of(:empty, added: [dab(0, Mix.even()), Mark.wall(Stroke.dot(Vec2.zero(), 9))]))
  for tray in Tray.all {
    expect done.mean_rate(tray) is none
    for dye in Dye.all {
      expect done.standing(tray, dye)
        == Standing { percents: List.filled(20, 0.0), mean: 0.0, leads: 0, losses: 20 }
      expect judged(done, dye) == (200.0, :unclear)
    }
  }
}

test "one cell's color leads all 40, and only speeds up in the dishes" {
  set_time_limit(3m)
  done = run(protocol_of(:mutants))
  expect Tray.all.all(tray => done.standing(tray, :sky).leads == 20)
    and judged(done, :sky) == (200.0, :unclear)
  expect done.mean_rate(:dishes) is some(rate) and 103.0 < rate < 111.0
  expect done.mean_rate(:controls) == 100.0
}
