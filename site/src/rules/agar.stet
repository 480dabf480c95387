// The food in the dish, which is counted in whole units.
import ./lattice { Site, site_count }

pub const plain = 2
pub const rich = 4

// The units of food at one site.
pub type Food = Int where 0 <= it <= rich

// `served` is all that has been put in the dish, less whatever was wiped out of it again.
pub type Agar { pub readonly food: List<Food>, pub readonly served: Int, pub readonly eaten: Int }
  where food.size == site_count
  claim @food.sum() + @eaten == @served

pub fn Agar.new() -> Agar {
  claim result.eaten == 0 and result.served == 0

  Agar { food: List.filled(site_count, 0), served: 0, eaten: 0 }
}

pub fn Agar.left(self) -> Int {
  claim result == @food.sum()

  @served - @eaten
}

pub fn Agar.set(edit self, site: Site, amount: Food) {
  claim @food == (old @food).with_item_at(site, amount) and @eaten == old @eaten

  @served += amount - @food[site]
  @food[site] = amount
}

pub fn Agar.eat(edit self, site: Site) {
  proved require @food[site] > 0

  claim @food == (old @food).with_item_at(site, old @food[site] - 1)
  claim @eaten == old @eaten + 1 and @served == old @served

  @food[site] -= 1
  @eaten += 1
}
