// The walls and the food, as they're kept on the GPU.
import graphics { Grid }
import ../rules/dish { Dish }
import ../rules/lattice { site_count, width }

const wall_flag: u32 = 256

// Each site has its units of food, plus `wall_flag` if it has a wall.
pub type Terrain { sites: Grid<u32> }

pub fn Terrain.new() -> Terrain { Terrain { sites: Grid.filled(width, width, u32(0)) } }

pub fn Terrain.copy_from(edit self, plate: Dish) {
  @sites.cells.write(0, List.filled_by(site_count, site => {
    u32(plate.agar.food[site]) + (if plate.ground[site] is :wall { wall_flag } else { 0 })
  }))
}

pub fn Terrain.wall_at(self, column: Int, row: Int) -> F32 {
  F32(@sites.at(column, row) / wall_flag)
}

pub fn Terrain.food_at(self, column: Int, row: Int) -> F32 {
  F32(@sites.at(column, row) % wall_flag)
}
