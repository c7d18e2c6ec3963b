// Draws the valley, from far to near.
import browser
import gpu
import graphics { Frame, Grid, RenderPass }
import shading { Camera2d, black }
import ../life/valley { Valley }
import ../rules/grid
import ./cover { Cover }
import ./dung { Heap }
import ./figures { Figure }
import ./grass { Tuft }
import ./landscape
import ./marks { Attention, Circle }
import ./setting { Setting }
import ./wings { Flier }

// What stays on the GPU from frame to frame. All of it can be made again from the valley, and was
// last brought up to date at `surveyed_tick`.
pub type Scene { covers: Grid<Cover>, tufts: gpu.Buffer<Tuft>, surveyed_tick: Int? = none }

pub fn Scene.new() -> Scene {
  Scene { covers: Grid.filled(grid.columns, grid.rows, Cover {}), tufts: grass.sow() }
}

pub fn Scene.draw(
  edit self,
  canvas: HTMLCanvasElement,
  valley: Valley,
  between_ticks: F32,
  camera: Camera2d,
  attention: Attention,
) {
  if @surveyed_tick != valley.ticks { @survey(valley) }

  frame = Frame.new(canvas)
  time = valley.time_at(between_ticks)
  setting = Setting.new(time, camera.size.y / F32(frame.height), valley.ice_row())
  heaps = gpu.Buffer.of(dung.heaps(valley))
  frame.render_to_screen(black, (edit pass) => {
    pass.camera = camera
    @draw_ground(edit pass, heaps, setting)
    if attention.shows_smell {
      pass.fill_with_alpha(:alpha, pixel => dung.smell_map_at(pixel, @covers))
    }

    draw_marks(edit pass, marks.circles(valley, attention, between_ticks), setting)
    draw_figures(edit pass, figures.far_to_near(valley, between_ticks), setting)
    draw_air(edit pass, heaps, wings.fliers(valley, setting), setting)
  })
}

fn Scene.survey(edit self, valley: Valley) {
  @covers.cells = gpu.Buffer.of(cover.survey(valley))
  ice_row = valley.ice_row()
  @tufts.each((_, edit tuft) => tuft.grow(@covers, ice_row))
  @surveyed_tick = valley.ticks
}

fn Scene.draw_ground(self, edit pass: RenderPass, heaps: gpu.Buffer<Heap>, setting: Setting) {
  pass.fill(pixel => landscape.color_at(pixel.position_2d(), @covers, setting))
  pass.draw_quads(
    heaps,
    :premultiplied,
    heap => heap.quad(),
    (pixel, heap) => heap.color_at(pixel, setting),
  )
  pass.draw_quads(
    @tufts,
    :premultiplied,
    tuft => tuft.quad(setting.time),
    (pixel, tuft) => tuft.color_at(pixel, setting),
  )
}

fn draw_marks(edit pass: RenderPass, circles: [Circle], setting: Setting) {
  pass.draw_quads(
    gpu.Buffer.of(circles),
    :alpha,
    circle => circle.quad(),
    (pixel, circle) => circle.color_at(pixel, setting),
  )
}

fn draw_figures(edit pass: RenderPass, all: [Figure], setting: Setting) {
  standing = gpu.Buffer.of(all)
  pass.draw_quads(
    standing,
    :alpha,
    figure => figure.shadow_quad(),
    (pixel, _) => figures.shadow_at(pixel),
  )
  pass.draw_quads(
    standing,
    :premultiplied,
    figure => figure.quad(),
    (pixel, figure) => figure.color_at(pixel, setting),
  )
}

fn draw_air(edit pass: RenderPass, heaps: gpu.Buffer<Heap>, fliers: [Flier], setting: Setting) {
  pass.draw_quads(
    heaps,
    :premultiplied,
    heap => heap.fume_quad(),
    (pixel, heap) => heap.fumes_at(pixel, setting),
  )
  pass.draw_quads(
    gpu.Buffer.of(fliers),
    :premultiplied,
    flier => flier.quad(),
    (pixel, flier) => flier.color_at(pixel, setting),
  )
}
