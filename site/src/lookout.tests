test "zooming keeps the point under the pointer" {
  var lookout = Lookout()
  before = lookout.point_under(300.0, 600.0)
  lookout.follow(Motion { x: 300.0, y: 600.0, scale: 3.0 })
  expect (lookout.point_under(300.0, 600.0) - before).length() < 0.01
  expect lookout.camera().size.y.is_near(110.0 / 3, 0.01)
}

test "no gestures in any window leave the picture" (
  width: u16,
  height: u16,
  moves: List<(i16, i16, u8)>,
) {
  var lookout = Lookout()
  lookout.resize(F32(width), F32(height))
  for (dx, dy, scale) in moves {
    lookout.follow(Motion {
      x: 100.0,
      y: 100.0,
      dx: F64(dx),
      dy: F64(dy),
      scale: F64(scale) / 64.0,
    })

    camera = lookout.camera()
    far_corner = camera.top_left + camera.size
    expect camera.top_left.x > -120.01 and far_corner.x < 120.01
    expect far_corner.y < (if width <= 640 { 128.01 } else { 110.01 }) + camera.size.y * 0.00001
  }
}
