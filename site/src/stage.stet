// The canvas: it finds a GPU, moves and draws the valley on each frame, and takes gestures.
import browser
import gpu
import graphics
import extra/gestures
import ./lookout { Lookout }
import ./picture/scene { Scene }
import ./presses
import ./session
import ./shelf_dialog
import ./viewer

// A hidden tab gets no frames, so the time that one frame can cover is limited.
const longest_frame_ms = 250.0

// The landscape is worked out afresh for each pixel, which is too much for a laptop on a huge
// screen.
const most_pixels = 2_600_000

var screen: HTMLCanvasElement? = none
pub var has_gpu: Bool? = none
var lookout = Lookout()
var pointers = gestures.Pointers.new()

// A browser may take its GPU away, as after a long sleep, and then have none for a while.
task find_gpu {
  loop {
    @has_gpu = await gpu.start()
    if @has_gpu == true {
      await gpu.lost()
      @has_gpu = none
    }

    await sleep(2s)
  }
}

task play {
  run while @has_gpu == true and @screen is some(canvas)
  restart on session.openings  // A scene only follows one valley.

  var picture = Scene(), last_frame = await Window.next_frame()
  loop {
    now = await Window.next_frame()
    seconds = min(now - last_frame, longest_frame_ms) / 1000.0
    if not shelf_dialog.is_showing { session.advance(seconds, viewer.speed()) }
    last_frame = now
    graphics.resize_to_display(canvas, most_pixels: most_pixels)
    @lookout.resize(F32(canvas.client_width), F32(canvas.client_height))
    picture.draw(
      canvas,
      session.snapshot.valley,
      F32(session.snapshot.between_ticks),
      @lookout.camera(),
      viewer.attention(),
    )
  }
}

fn move(event: PointerEvent) {
  if @pointers.move(event) is some(motion) { @lookout.follow(motion) }
  viewer.hover(if event.touch { none } else { @lookout.point_under(event.x, event.y) })
}

fn move_by_key(event: KeyEvent) {
  canvas = @screen else return
  motion = gestures.key(event, F64(canvas.client_width), F64(canvas.client_height)) else return
  event.prevent_default()
  @lookout.steer(motion)
  viewer.hover(@lookout.aim())
}

// A key that's held down would put a lick down and pick it up over and over.
fn tap_by_key(event: KeyEvent) {
  if event.repeat { return }
  viewer.tap(@lookout.aim())
  viewer.hover(@lookout.aim())
}

pub view Stage() {
  <canvas
    role="img"
    aria-label="A valley of gray gravel below a glacier, with llamas and the gardens that they leave"
    tabindex="0"
    on.mount={@screen = element}
    on.pointerdown={
      if event.button == 0 and presses.admit_to_valley(event) { @pointers.press(event) }
    }
    on.pointermove={move(event)}
    on.pointerleave={viewer.hover(none)}
    on.pointerup={if @pointers.lift(event) { viewer.tap(@lookout.point_under(event.x, event.y)) }}
    on.pointercancel={@pointers.cancel(event)}
    on.wheel.prevent={@lookout.follow(gestures.wheel(event, always_zooms: true))}
    on.keydown={if event.key == "Enter" { tap_by_key(event) } else { move_by_key(event) }}
    on.blur={viewer.hover(none)}
  ></canvas>
}
