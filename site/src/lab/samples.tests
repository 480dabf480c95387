// Dishes that several tests share.
import ../rules/dish { Dish, Ticket }
import ../rules/lattice { Side }
import ../rules/strain { Strain }
import ./culture { Culture }

// A test has to pass with any luck, so slow/other-luck.sh tries other numbers here.
const first_seed = 0

pub fn seeded(seed: Int) -> Culture { Culture(first_seed + seed) }

// A founder in the center has a line that runs east and forks at cell 3. One cell is born an hour.
//
//   1     0 ─ 2 ─ 3 ─ 4 ─ 6
//                 └── 5
pub fn forked_dish() -> Dish {
  var plate = Dish()
  plate.add_founder(lattice.center, Strain { dye: :mint })
  plate.add_founder(lattice.center - 5, Strain { dye: :gold, rate: 115 })
  births: List<(Int, Side)> = [
    (1, :west),
    (2, :west),
    (3, :west),
    (2 + lattice.width, :north_west),
    (4, :west),
  ]
  for (offset, side) in births {
    for _ in 0..60 { plate.tick() }
    plate.set_food(lattice.center + offset, 1)
    plate.bud(Ticket { site: lattice.center + offset, side, roll: 0 })
  }

  plate
}
