// The canvas that shows the dish.
import browser
import gpu
import graphics
import shading { Camera2d, vec2 }
import ../lab/plane
import ../picture/painter { Painter }
import ./bench

var screen: HTMLCanvasElement? = none
var has_gpu: Bool? = none

// A browser may take its GPU away, as after a long sleep, and then have none for a while.
task find_gpu {
  loop {
    @has_gpu = await gpu.start()
    if @has_gpu == true {
      await gpu.lost()
      @has_gpu = none
    }

    await sleep(2s)
  }
}

task paint {
  run while @has_gpu == true and @screen is some(canvas)
  restart on bench.dish_number

  var artist = Painter()
  loop {
    _ = await Window.next_frame()
    graphics.resize_to_display(canvas)
    pixels = vec2(F32(canvas.width), F32(canvas.height))
    size = pixels * (2 * (plane.dish_radius + 13) / min(pixels.x, pixels.y))
    artist.catch_up(bench.current)
    artist.draw(canvas, Camera2d { top_left: size / -2, size })
  }
}

pub view Stage() {
  <div class="stage">
    <canvas
      id="dish"
      role="img"
      aria-label="A dish of colored yeast"
      on.mount={@screen = element}
    ></canvas>
    if @has_gpu == false {
      <p class="no-gpu">"This page needs WebGPU to draw the dish."</p>
    }
  </div>
}
