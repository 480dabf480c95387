import shading { Vec2 }
import ../lab/samples

test "in a full pen, the lines that reach its wall are lit as survivors" {
  plate = samples.grown_out(:mutants, samples.square(Vec2.zero(), 20)).dish
  lit = by_survival(plate)
  expect lit[0] > 0 and census.edge_of(plate).all(id => lit[id] > 0) and lit.has(0)
}
