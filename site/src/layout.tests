// Where the panels are, in windows of each shape.
import shading { vec2 }
import test_tabs { BoundingBox, BrowserTab, becomes_true, css, wait }
import extra/gestures { Motion }
import ./keeping { kept_at, play_until, unkept }
import ./life/valley { Valley }
import ./looking {
  Device, WindowSize, color_at_pixel, is_green, is_turquoise, look, open_valley, pixel_of,
  tap_llama, visit,
}
import ./lookout { Lookout, feet_of_walls }
import ./picture/figures
import ./picture/perspective

with test_tabs

fn is_inside(box: BoundingBox, window: WindowSize) -> Bool {
  min(box.x, box.y) >= 0
    and box.x + box.width <= F64(window.0)
    and box.y + box.height <= F64(window.1)
}

// ## Either way up

test "on a phone, the panels fit the window and leave the llamas in sight" {
  set_time_limit(10m)
  tab = open_valley(is_paused: true)
  tab.resize(390, 800)
  look(tab)
  for panel in [".almanac", ".toolbar", ".hint"] {
    expect is_inside(tab.bounding_box(css(panel)), (390, 800))
  }

  expect is_green(tab.color_at(css("canvas"), 290.0, tab.bounding_box(css(".hint")).y - 4.0))
}

test "on a phone that's held sideways, the meadow shows above the controls" {
  set_time_limit(10m)
  tab = open_valley(is_paused: true)
  tab.resize(844, 390)
  look(tab)
  expect is_green(tab.color_at(css("canvas"), 480.0, tab.bounding_box(css(".hint")).y - 4.0))
}

test "on phones, tablets and laptops, either way up, the controls leave the herds in sight" {
  set_time_limit(10m)
  tab = open_valley(is_paused: true)
  for (short, long) in [(320, 568), (360, 640), (375, 667), (390, 844), (768, 1024), (650, 1366)] {
    for (width, height) in [(long, short), (short, long)] {
      tab.resize(width, height)
      var twin = Lookout()
      twin.resize(F32(width), F32(height))
      (almanac, controls) = (tab.bounding_box(css(".almanac")), tab.bounding_box(css(".controls")))

      // The herds graze from about row 85 down, and the ice is at row 16.
      expect perspective.to_ground(twin.point_under(0.0, controls.y)).y > 88
      expect almanac.x + almanac.width < F64(width) * 0.6
        or perspective.to_ground(twin.point_under(0.0, almanac.y + almanac.height)).y < 20
    }
  }
}

test "zoomed right out on a phone, the whole floor shows between the panels" {
  set_time_limit(10m)
  tab = open_valley(is_paused: true)
  for (width, height) in [(320, 568), (390, 800)] {
    tab.resize(width, height)
    wait(250ms)
    for _ in 0..4 { tab.scroll_by(css("canvas"), 0.0, 300.0) }
    look(tab)

    var twin = Lookout()
    twin.resize(F32(width), F32(height))
    twin.follow(Motion { x: 0.0, y: 0.0, scale: 0.01 })
    (camera, window) = (twin.camera(), vec2(F32(width), F32(height)))
    (almanac, controls) = (tab.bounding_box(css(".almanac")), tab.bounding_box(css(".controls")))
    for foot in feet_of_walls() {
      at = (foot - camera.top_left) / camera.size * window
      expect 0 < at.x < window.x and almanac.y + almanac.height < F64(at.y) < controls.y
    }

    // The page has zoomed as its twin has.
    tarn = (perspective.to_picture(vec2(64, 23)) - camera.top_left) / camera.size * window
    expect is_turquoise(color_at_pixel(tab, tarn))
  }
}

test "on a phone, either way up, a birth's toast leaves the almanac and the controls clear" {
  set_time_limit(10m)
  tab = open_valley()

  // This makes the almanac a line taller.
  tab.set_storage_full(true)
  wait(11s)
  for (short, long) in [(390, 800), (320, 568), (360, 640), (375, 667)] {
    for (width, height) in [(short, long), (long, short)] {
      tab.resize(width, height)
      toast = tab.bounding_box(css(".toast"))
      expect toast.x >= 0 and toast.x + toast.width <= F64(width) and toast.y >= 0
      for panel in [".almanac", ".controls"] {
        expect not toast.overlaps(tab.bounding_box(css(panel)))
      }
    }
  }
}

test "with a card up, a laptop's and a phone's panels are in their places, to the nearest pixel" {
  set_time_limit(10m)
  (device, window, panel, expected) = each(
    (Device.mouse, (1280, 800), ".toolbar", [316.0, 736.0, 647.0, 56.0]),
    (Device.finger, (390, 800), ".toolbar", [8.0, 688.0, 374.0, 104.0]),
    (Device.finger, (568, 320), ".portrait", [293.0, 6.0, 269.0, 92.0]),
  )
  tab = visit(device: device, window: window)
  tab.press("p")
  wait(500ms)
  tap_llama(tab, Valley.opening(92).llamas[2], device: device)
  expect tab.count(css(".portrait")) == 1
  box = tab.bounding_box(css(panel))
  expect [box.x, box.y, box.width, box.height].map(pixels => pixels.round()) == expected
}

// ## Small windows that are sideways

// The square that each llama is drawn in.
fn llama_boxes(world: Valley, window: WindowSize) -> List<BoundingBox> {
  figures.far_to_near(world, 0).filter(figure => figure.kind is :llama(_, _)).map(figure => {
    quad = figure.quad()
    corner = pixel_of(quad.center - quad.across - quad.down, window)
    size = pixel_of(quad.center + quad.across + quad.down, window) - corner
    BoundingBox { x: F64(corner.x), y: F64(corner.y), width: F64(size.x), height: F64(size.y) }
  })
}

fn expect_llamas_in_sight(tab: BrowserTab, world: Valley, window: WindowSize) {
  panels = tab.bounding_boxes(css(".panel, .hint"))
  llamas = llama_boxes(world, window)
  expect llamas.size >= 21 and llamas.all(llama => is_inside(llama, window))
  expect (window, panels.filter(panel => llamas.any(llama => llama.overlaps(panel))))
    == (window, [])
  expect tab.bounding_boxes(css("button")).all(button => is_inside(button, window))
}

fn expect_card_clear(tab: BrowserTab, window: WindowSize) {
  card = tab.bounding_box(css(".portrait"))
  others = tab.bounding_boxes(css(".panel:not(.portrait), .hint, .toast"))
  expect (window, others.filter(other => other.overlaps(card))) == (window, [])
  expect is_inside(card, window) and not tab.overflows_horizontally(css(".portrait"))
  parts = tab.bounding_boxes(css(".portrait :is(h2, button, dt, dd)"))
  expect parts.size == 8 and parts.all(part => is_inside(part, window))
}

test "on a first visit with a sideways phone, all the llamas and buttons show" {
  set_time_limit(10m)
  window = each((568, 320), (640, 360), (667, 375), (844, 390))
  expect_llamas_in_sight(visit(device: :finger, window: window), Valley.opening(92), window)
}

test "on a small sideways phone a card is whole and clear, whether or not the valley is kept" {
  set_time_limit(10m)
  (device, window) = (each(Device.all), each((568, 320), (667, 375)))
  tab = visit(device: device, window: window)
  tab.press("p")
  wait(500ms)
  tap_llama(tab, Valley.opening(92).llamas[2], device: device)
  expect_card_clear(tab, window)

  tab.store(:local, "valley/0", none)
  expect tab.is_visible(unkept)
  expect_card_clear(tab, window)
}

// These cover the README's range, and both sides of each size at which the style sheet changes.
fn in_each_window(tab: BrowserTab, check: fn(WindowSize)) {
  for width in [568, 600, 640, 641, 672, 673, 715, 760, 799, 800, 844, 880, 932] {
    for height in [320, 340, 360, 375, 430] {
      tab.resize(width, height)
      check((width, height))
    }
  }
}

test "in any small sideways window, nothing covers a llama on a first visit, kept or not" {
  set_time_limit(20m)
  (device, is_kept) = (each(Device.all), each(true, false))
  tab = visit(device: device, window: (568, 320))
  tab.set_storage_full(not is_kept)
  tab.press("p")
  expect tab.is_visible(unkept) == not is_kept
  world = Valley.opening(92)
  in_each_window(tab, window => expect_llamas_in_sight(tab, world, window))
}

test "in any small sideways window, a card is clear with a toast, a warning and a hint showing" {
  set_time_limit(20m)
  device = each(Device.all)
  tab = visit(device: device, window: (568, 320))
  play_until(tab, 0, 11)
  tap_llama(tab, kept_at(tab, 0).valley.llamas[2], device: device)
  tab.store(:local, "valley/0", none)
  expect tab.is_visible(unkept) and tab.count(css(".toast")) == 1
  in_each_window(tab, window => {
    expect_card_clear(tab, window)
    toast = tab.bounding_box(css(".toast"))
    expect not tab.bounding_boxes(css(".panel, .hint")).any(panel => panel.overlaps(toast))
  })
}

test "in any small sideways window, the toolbar is one row, with room for its longest words" {
  set_time_limit(20m)
  tab = visit(device: each(Device.all), window: (568, 320))
  tab.press("f")
  expect becomes_true(60s, () => tab.has_text(css(".toolbar"), "drawn to salt"))
  tab.press("p")
  in_each_window(tab, window => {
    expect (window, tab.bounding_box(css(".toolbar")).height < 60) == (window, true)
    expect not tab.overflows_horizontally(css(".toolbar, .tool"))
  })
}
