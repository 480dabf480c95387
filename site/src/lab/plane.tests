test "a site's neighbors are the six that are one cell width away" (site: Site) {
  near = sites_around(position(site), 1.01).filter(other => other != site)
  expect near == lattice.neighbors(site).sorted()
  expect sites_around(position(site), 0.99) == [site]
}

test "the dish is round, and has a ring of glass all the way round it" {
  for site in 0..lattice.site_count {
    distance = position(site).length()
    if distance < dish_radius - 0.01 { expect lattice.is_inside(site) }
    if distance > dish_radius + 0.01 { expect not lattice.is_inside(site) }
    if lattice.is_inside(site) { expect lattice.neighbors(site).size == 6 }
  }
}

test "a brush covers the sites along its stroke" {
  expect sites_along(vec2(0, 0), vec2(3, 0), 0.5) == List.filled_by(4, k => lattice.center + k)
  expect sites_around(vec2(9000, -9000), 5).is_empty()
}
