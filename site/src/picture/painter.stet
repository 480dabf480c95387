// Keeps a copy of a dish on the GPU, and draws it. Nothing here affects how the dish grows, so a
// new Painter can catch up with it at any time.
import browser
import graphics { Frame }
import shading { Camera2d }
import ../lab/culture { Culture }
import ./colony { Colony }
import ./ink { Ink }
import ./maps { Maps }
import ./scene { Shot }
import ./terrain { Terrain }
import ./veins

pub type Painter {
  cells: Colony,
  ground: Terrain,
  terrain_version: Int = 0,
  hour: F32 = 0,
  veins_due: F32 = 0,
  shows_survivors: Bool = false,
}

// Veins change slowly, and working them out takes a pass over every cell.
const hours_between_veins: F32 = 0.25

pub fn Painter.new() -> Painter { Painter { cells: Colony(), ground: Terrain() } }

pub fn Painter.catch_up(edit self, source: Culture, shows_survivors: Bool) {
  plate = source.dish
  @hour = F32(plate.clock) / culture.ticks_per_hour
  @cells.catch_up(plate.tree.cells)
  if @terrain_version != source.terrain_version {
    @ground.copy_from(plate)
    @terrain_version = source.terrain_version
  }

  if @hour >= @veins_due or shows_survivors != @shows_survivors {
    @cells.set_veins(
      if shows_survivors { veins.by_survival(plate) } else { veins.by_descendants(plate) }
    )
    (@veins_due, @shows_survivors) = (@hour + hours_between_veins, shows_survivors)
  }
}

pub fn Painter.draw(self, canvas: HTMLCanvasElement, camera: Camera2d, inks: [Ink]) {
  var frame = Frame.new(canvas)
  drawn = Maps.draw(edit frame, @cells, @ground, @hour)
  shot = Shot {
    pixel_size: camera.size.y / F32(frame.height),
    hour: @hour,
    shows_survivors: @shows_survivors,
  }

  frame.render_to_screen(scene.bench, (edit pass) => {
    pass.camera = camera
    pass.fill(pixel => scene.color_at(@cells, drawn, pixel.position_2d(), shot))
    ink.draw(edit pass, inks, camera.size.y / F32(max(canvas.client_height, 1)))
  })
}
