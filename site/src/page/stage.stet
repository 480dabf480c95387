// The canvas that shows the dish.
import browser
import gpu
import graphics
import shading { white }
import extra/zoomable/buttons
import ../lab/strokes { Stroke }
import ../picture/ink { Ink }
import ../picture/painter { Painter }
import ../picture/threads
import ./crosshair { Crosshair }
import ./framing
import ./hand
import ./microscope
import ./tracer
import ./viewer

var screen: HTMLCanvasElement? = none
var has_gpu: Bool? = none

// A browser may take its GPU away, as after a long sleep, and then have none for a while.
task find_gpu {
  loop {
    @has_gpu = await gpu.start()
    if @has_gpu == true {
      await gpu.lost()
      @has_gpu = none
    }

    await sleep(2s)
  }
}

task paint {
  run while @has_gpu == true and @screen is some(canvas)
  restart on viewer.showing

  var artist = Painter()
  var last_frame: F64? = none
  loop {
    now = await Window.next_frame()
    microscope.follow(F32((now - (last_frame else now)) / 1000.0))
    last_frame = now
    viewer.with_shown(shown => artist.catch_up(shown, tracer.shows_survivors))
    draw(artist, canvas)
  }
}

fn draw(artist: Painter, canvas: HTMLCanvasElement) {
  lines = threads.of_trace(tracer.traced, tracer.progress)
  graphics.resize_to_display(canvas)
  hand.resize(F64(canvas.client_width), F64(canvas.client_height))
  artist.draw(canvas, hand.frame.camera(), lines + hand.preview().map(outline))

  close_up = microscope.screen else return
  graphics.resize_to_display(close_up)
  artist.draw(close_up, microscope.camera(close_up), lines)
}

fn outline(stroke: Stroke) -> Ink {
  Ink {
    from: stroke.from,
    to: stroke.to,
    radius: stroke.radius,
    weight: 0.7,
    color: white,
    shadow: 0.5,
  }
}

pub view Stage() {
  <div class="stage">
    <canvas
      id="dish"
      role="application"
      tabindex="0"
      aria-label="A dish of colored yeast"
      aria-describedby="dish-keys"
      on.mount={@screen = element}
      on.pointerdown={hand.press(event)}
      on.pointermove={hand.move(event)}
      on.pointerup={hand.lift(event)}
      on.pointercancel={hand.cancel(event)}
      on.pointerleave={hand.leave()}
      on.wheel={hand.turn_wheel(event)}
      on.contextmenu={event.prevent_default()}
      on.keydown={crosshair.press(event)}
      on.keyup={crosshair.lift(event)}
      on.blur={crosshair.leave()}
    ></canvas>
    <Crosshair/>
    <tracer.Tags frame={hand.frame}/>
    <buttons.Buttons
      can_zoom_in={hand.frame.zoom.scale < framing.most_zoom}
      can_zoom_out={hand.frame.zoom.scale > 1.0}
      on.zoom={hand.zoom_by(value)}
    />
    if @has_gpu == false {
      <p class="no-gpu">"This page needs WebGPU to draw the dish."</p>
    }
  </div>
}
