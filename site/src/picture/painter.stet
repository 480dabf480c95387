// Keeps a copy of a dish on the GPU, and draws it. Nothing here affects how the dish grows, so a
// new Painter can catch up with it at any time.
import browser
import graphics { Frame }
import shading { Camera2d }
import ../lab/culture
import ../rules/dish { Dish }
import ./colony { Colony }
import ./maps { Maps }
import ./scene

pub type Painter { cells: Colony, hour: F32 = 0 }

pub fn Painter.new() -> Painter { Painter { cells: Colony() } }

pub fn Painter.catch_up(edit self, plate: Dish) {
  @hour = F32(plate.clock) / culture.ticks_per_hour
  @cells.catch_up(plate.tree.cells)
}

pub fn Painter.draw(self, canvas: HTMLCanvasElement, camera: Camera2d) {
  var frame = Frame.new(canvas)
  pixel_size = camera.size.y / F32(frame.height)
  drawn = Maps.draw(edit frame, @cells, @hour)
  frame.render_to_screen(scene.bench, (edit pass) => {
    pass.camera = camera
    pass.fill(pixel => scene.color_at(@cells, drawn, pixel.position_2d(), pixel_size, @hour))
  })
}
