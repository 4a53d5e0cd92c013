// The page: it steps the world, and draws it on each frame.
import browser
import gpu
import graphics
import shading { Camera2d, vec2 }
import ./picture/picture
import ./picture/scene { Scene }
import ./places
import ./world { World }

const step_seconds = 1.0 / 30.0

// A hidden tab gets no frames, so the time that one frame can make up is limited.
const longest_frame = 0.5

var screen: HTMLCanvasElement? = none
var has_gpu: Bool? = none

// A browser may take its GPU away, as after a long sleep, and then have none for a while.
task find_gpu {
  loop {
    @has_gpu = await gpu.start()
    if @has_gpu == true {
      await gpu.lost()
      @has_gpu = none
    }

    await sleep(2s)
  }
}

task play {
  run while @has_gpu == true and @screen is some(canvas)

  var world = World(1)
  var last_frame = await Window.next_frame(), unspent = 0.0
  loop {
    now = await Window.next_frame()
    seconds = min((now - last_frame) / 1000.0, longest_frame)
    last_frame = now
    unspent += seconds
    while unspent >= step_seconds {
      world.step(F32(step_seconds))
      unspent -= step_seconds
    }

    graphics.resize_to_display(canvas)
    window = vec2(F32(canvas.width), F32(canvas.height))
    pixel = (places.size / window).max_abs_component()
    camera = Camera2d { top_left: places.middle - window * pixel / 2, size: window * pixel }
    picture.draw(canvas, world, Scene {
      camera,
      pixel,
      time: F32(now / 1000.0),
      seconds: F32(seconds),
    })
  }
}

view Page() {
  <main>
    <canvas role="img" aria-label="The plan of a salt mine" on.mount={@screen = element}></canvas>
    if @has_gpu == false { <p>"This page needs WebGPU."</p> }
  </main>
}
