// The page: it finds a GPU, and moves and draws the valley on each frame.
import browser
import gpu
import graphics
import shading { Camera2d, vec2 }
import ./picture/scene
import ./session

// A hidden tab gets no frames, so the time that one frame can cover is limited.
const longest_frame_ms = 250.0

var screen: HTMLCanvasElement? = none
var has_gpu: Bool? = none

// A browser may take its GPU away, as after a long sleep, and then have none for a while.
task find_gpu {
  loop {
    @has_gpu = await gpu.start()
    if @has_gpu == true {
      await gpu.lost()
      @has_gpu = none
    }

    await sleep(2s)
  }
}

task play {
  run while @has_gpu == true and @screen is some(canvas)

  var last_frame = await Window.next_frame()
  loop {
    now = await Window.next_frame()
    session.advance(min(now - last_frame, longest_frame_ms) / 1000.0)
    last_frame = now
    graphics.resize_to_display(canvas)
    size = vec2(F32(canvas.width) / F32(max(canvas.height, 1)), 1) * 106
    scene.draw(canvas, session.world, F32(session.between_ticks), Camera2d {
      top_left: vec2(size.x / -2, 0),
      size,
    })
  }
}

view Page() {
  <main>
    <canvas
      role="img"
      aria-label="A valley of gray gravel below a glacier, with llamas and the gardens that they leave"
      on.mount={@screen = element}
    ></canvas>
    if @has_gpu == false { <p class="notice">"This page needs WebGPU."</p> }
  </main>
}
