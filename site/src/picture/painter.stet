// Keeps a copy of a dish on the GPU, and draws it. Nothing here affects how the dish grows, so a
// new Painter can catch up with it at any time.
import browser
import graphics { Frame }
import shading { Camera2d }
import ../lab/culture { Culture }
import ./colony { Colony }
import ./glassware
import ./ink { Ink }
import ./maps { Maps }
import ./scene { Shot }
import ./terrain { Terrain }
import ./veins

pub type Painter {
  cells: Colony,
  ground: Terrain,
  drawn: Maps,
  edits: Int = 0,
  hour: F32 = 0,
  veins_due: F32 = 0,
  shows_survivors: Bool = false,
}

// Veins change slowly, and working them out takes a pass over every cell.
const hours_between_veins: F32 = 0.25

pub fn Painter.new() -> Painter {
  Painter { cells: Colony(), ground: Terrain(), drawn: Maps() }
}

pub fn Painter.catch_up(edit self, source: Culture, shows_survivors: Bool) {
  plate = source.dish
  @hour = F32(plate.clock) / culture.ticks_per_hour
  @cells.catch_up(plate.tree.cells)
  if @edits != source.edits {
    @ground.copy_from(plate)
    (@edits, @veins_due) = (source.edits, @hour)
  }

  if @hour >= @veins_due or shows_survivors != @shows_survivors {
    @cells.set_veins(
      if shows_survivors { veins.by_survival(plate) } else { veins.by_descendants(plate) }
    )
    (@veins_due, @shows_survivors) = (@hour + hours_between_veins, shows_survivors)
  }

  @drawn.redraw(@cells, @ground, @hour)
}

pub fn Painter.draw(self, canvas: HTMLCanvasElement, camera: Camera2d, inks: [Ink]) {
  frame = Frame.new(canvas)
  shot = Shot {
    pixel_size: camera.size.y / F32(frame.height),
    hour: @hour,
    shows_survivors: @shows_survivors,
  }

  frame.render_to_screen(glassware.bench, (edit pass) => {
    pass.camera = camera
    pass.fill(pixel => scene.color_at(@cells, @drawn, pixel.position_2d(), shot))
    ink.draw(edit pass, inks, camera.size.y / F32(max(canvas.client_height, 1)))
  })
}
