fn degrees_apart(color: colors.Color, hue: F64) -> F64 {
  (_, a, b) = color.to_oklab()
  (b.atan2(a) - hue.to_radians()).cos().acos().to_degrees()
}

// A screen can't show every color, and the nearest that it can show may have another hue.
test "every shade is painted within 30° of its dye, and nearer to it than to any other" {
  dye = Dye.all[each(0..Dye.all.size)]
  for hue in -30..=30 {
    for lightness in -7..=11 {
      painted = color_of(dye, Shade { hue, lightness })
      expect degrees_apart(painted, F64(dye.hue)) <= 30.0
      expect Dye.all.min_by(other => degrees_apart(painted, F64(other.hue))) == dye
    }
  }
}
