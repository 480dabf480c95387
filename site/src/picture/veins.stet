// Which cells stand out as veins. Each cell gets a strength from 0 to 1.
import shading { log2, smoothstep }
import ../lab/census
import ../rules/dish { Dish }

// Cells that have many descendants are the brightest, so the colony shows how it spread.
pub fn by_descendants(plate: Dish) -> List<F32> {
  plate.tree.add_up_lines(List.filled(plate.tree.cells.size, 1))
    .map(count => if count <= 4 { 0 } else { smoothstep(2, 11, log2(F32(count))) })
}

// Only the ancestors of the edge are lit.
pub fn by_survival(plate: Dish) -> List<F32> {
  census.heirs_of(plate, census.edge_of(plate))
    .map(count => if count == 0 { 0 } else { smoothstep(-6, 7, log2(F32(count))) })
}
