// Keeps a copy of a dish on the GPU, and draws it. Nothing here affects how the dish grows, so a
// new Painter can catch up with it at any time.
import browser
import graphics { Frame }
import shading { Camera2d }
import ../lab/culture { Culture }
import ./colony { Colony }
import ./ink { Ink }
import ./maps { Maps }
import ./scene
import ./terrain { Terrain }

pub type Painter { cells: Colony, ground: Terrain, terrain_version: Int = 0, hour: F32 = 0 }

pub fn Painter.new() -> Painter { Painter { cells: Colony(), ground: Terrain() } }

pub fn Painter.catch_up(edit self, source: Culture) {
  @hour = F32(source.dish.clock) / culture.ticks_per_hour
  @cells.catch_up(source.dish.tree.cells)
  if @terrain_version != source.terrain_version {
    @ground.copy_from(source.dish)
    @terrain_version = source.terrain_version
  }
}

pub fn Painter.draw(self, canvas: HTMLCanvasElement, camera: Camera2d, inks: [Ink]) {
  var frame = Frame.new(canvas)
  pixel_size = camera.size.y / F32(frame.height)
  unit = camera.size.y / F32(max(canvas.client_height, 1))
  drawn = Maps.draw(edit frame, @cells, @ground, @hour)
  frame.render_to_screen(scene.bench, (edit pass) => {
    pass.camera = camera
    pass.fill(pixel => scene.color_at(@cells, drawn, pixel.position_2d(), pixel_size, @hour))
    ink.draw(edit pass, inks, unit)
  })
}
