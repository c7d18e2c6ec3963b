// Draws the valley, from far to near.
import browser
import gpu
import graphics { Frame }
import shading { Camera2d, black }
import ../life/valley { Valley, ticks_per_second }
import ./cover
import ./figures
import ./landscape
import ./setting { Setting }

pub fn draw(canvas: HTMLCanvasElement, valley: Valley, between_ticks: F32, camera: Camera2d) {
  frame = Frame.new(canvas)
  setting = Setting {
    time: valley.seconds() + between_ticks / F32(ticks_per_second),
    pixel: camera.size.y / F32(frame.height),
    ice_row: valley.ice_row(),
  }

  covers = cover.survey(valley)
  standing = gpu.Buffer.of(figures.far_to_near(valley, between_ticks))
  frame.render_to_screen(black, (edit pass) => {
    pass.camera = camera
    pass.fill(pixel => landscape.color_at(pixel.position_2d(), covers, setting))
    pass.draw_quads(
      standing,
      :alpha,
      figure => figure.shadow_quad(),
      (pixel, _) => figures.shadow_at(pixel),
    )
    pass.draw_quads(
      standing,
      :premultiplied,
      figure => figure.quad(),
      (pixel, figure) => figure.color_at(pixel, setting),
    )
  })
}
