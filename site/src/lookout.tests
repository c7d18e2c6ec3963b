import ./life/terrain
import ./picture/perspective

test "zooming keeps the point under the pointer" {
  var lookout = Lookout()
  before = lookout.point_under(300.0, 600.0)
  lookout.follow(Motion { x: 300.0, y: 600.0, scale: 3.0 })
  expect (lookout.point_under(300.0, 600.0) - before).length() < 0.01
  expect lookout.camera().size.y.is_near(110.0 / 3, 0.01)
}

test "no gestures in any window leave the picture" (
  width: u16,
  height: u16,
  moves: List<(i16, i16, u8)>,
) {
  var lookout = Lookout()
  lookout.resize(F32(width), F32(height))
  start = lookout.camera()
  for (dx, dy, scale) in moves {
    lookout.follow(Motion {
      x: 100.0,
      y: 100.0,
      dx: F64(dx),
      dy: F64(dy),
      scale: F64(scale) / 64.0,
    })

    camera = lookout.camera()
    far_corner = camera.top_left + camera.size
    expect camera.top_left.x > -120.01 and far_corner.x < 120.01
    bottom: F32 = if width <= 640 or height <= 480 { 128.01 } else { 110.01 }

    // Zooming out from where it starts adds height, and a third of that is meadow.
    added = max(camera.size.y - start.size.y, 0)
    expect far_corner.y < bottom + added / 3 + camera.size.y * 0.00001
  }
}

fn is_in_sight(lookout: Lookout, point: Vec2) -> Bool {
  camera = lookout.camera()
  place = (point - camera.top_left) / camera.size
  -0.001 < min(place.x, place.y) and max(place.x, place.y) < 1.001
}

data Errand {
  width: Int where 200 <= it <= 4000,
  height: Int where 200 <= it <= 4000,
  zoom: Int where 1 <= it <= 5,
  x: Int where -120 <= it <= 120,
  y: Int where 0 <= it <= 110,
}

test "in any window and at any zoom, the keys can aim anywhere, and the aim stays in sight" (
  errand: Errand,
) {
  var lookout = Lookout()
  lookout.resize(F32(errand.width), F32(errand.height))
  lookout.steer(Motion { x: 0.0, y: 0.0, scale: F64(errand.zoom) })
  wanted = vec2(F32(errand.x), F32(errand.y))
  for _ in 0..9000 {
    way = wanted - lookout.aim()
    if way.x.abs() > 1.01 {
      lookout.steer(Motion { x: 0.0, y: 0.0, dx: F64(-way.x) })
    } else if way.y.abs() > 1.01 {
      lookout.steer(Motion { x: 0.0, y: 0.0, dy: F64(-way.y) })
    } else {
      break
    }

    expect is_in_sight(lookout, lookout.aim())
  }

  expect (wanted - lookout.aim()).length() < 1.5
}

test "zooming by key keeps the aim, and a drag brings it back to the middle of the window" {
  var lookout = Lookout()
  for _ in 0..30 { lookout.steer(Motion { x: 0.0, y: 0.0, dx: 128.0 }) }
  lookout.steer(Motion { x: 640.0, y: 400.0, scale: 5.0 })
  expect (lookout.aim() - vec2(-60, 55)).length() < 0.01 and is_in_sight(lookout, lookout.aim())

  lookout.follow(Motion { x: 1000.0, y: 400.0, dx: -900.0 })
  expect (lookout.aim() - lookout.point_under(640.0, 400.0)).length() < 0.01
}

// The foot of each wall, in every row.
pub fn feet_of_walls() -> List<Vec2> {
  List.filled_by(2 * 101, k => {
    (y, side) = (F32(k / 2), F32(k % 2 * 2 - 1))
    perspective.to_picture(vec2(terrain.middle(y) + side * terrain.half_width(y), y))
  })
}

test "zoomed right out, an upright window shows every row from wall to wall" (errand: Errand) {
  var lookout = Lookout()
  lookout.resize(F32(min(errand.width, errand.height)), F32(max(errand.width, errand.height)))
  lookout.follow(Motion { x: 0.0, y: 0.0, scale: F64(errand.zoom) })
  lookout.follow(Motion { x: 0.0, y: 0.0, dx: F64(errand.x * 50), dy: F64(errand.y * 50) })
  is_by_key = each(true, false)
  for _ in 0..20 {
    motion = Motion { x: 0.0, y: 0.0, scale: 0.8 }
    if is_by_key { lookout.steer(motion) } else { lookout.follow(motion) }
    expect is_in_sight(lookout, lookout.aim())
  }

  expect feet_of_walls().all(foot => is_in_sight(lookout, foot))
}

test "a phone that's zoomed right out, and then turned, still fills its window with the picture" {
  var lookout = Lookout(), fresh = Lookout()
  lookout.resize(390, 800)
  lookout.follow(Motion { x: 0.0, y: 0.0, scale: 0.01 })
  lookout.resize(800, 390)
  fresh.resize(800, 390)
  expect lookout.camera().size == fresh.camera().size
}
