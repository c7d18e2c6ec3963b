// Draws the valley, from far to near.
import browser
import graphics { Frame }
import shading { Camera2d, black }
import ../life/valley { Valley }
import ./cover
import ./landscape
import ./setting { Setting }

pub fn draw(canvas: HTMLCanvasElement, valley: Valley, camera: Camera2d) {
  frame = Frame.new(canvas)
  setting = Setting {
    time: valley.seconds(),
    pixel: camera.size.y / F32(frame.height),
    ice_row: valley.ice_row(),
  }

  covers = cover.survey(valley)
  frame.render_to_screen(black, (edit pass) => {
    pass.camera = camera
    pass.fill(pixel => landscape.color_at(pixel.position_2d(), covers, setting))
  })
}
