// Where the panels are, in a small window that's sideways.
import shading { vec2 }
import test_tabs { BoundingBox, BrowserTab, becomes_true, css, wait }
import ./keeping { kept_at, play_until, unkept }
import ./life/valley { Valley }
import ./looking { Device, pixel_of, tap_pixel, visit_by }
import ./picture/figures
import ./picture/perspective

with test_tabs

fn is_inside(box: BoundingBox, window: (Int, Int)) -> Bool {
  min(box.x, box.y) >= 0
    and box.x + box.width <= F64(window.0)
    and box.y + box.height <= F64(window.1)
}

// The square that each llama is drawn in.
fn llama_boxes(world: Valley, window: (Int, Int)) -> List<BoundingBox> {
  figures.far_to_near(world, 0).filter(figure => figure.kind is :llama(_, _)).map(figure => {
    quad = figure.quad()
    corner = pixel_of(quad.center - quad.across - quad.down, window)
    size = pixel_of(quad.center + quad.across + quad.down, window) - corner
    BoundingBox { x: F64(corner.x), y: F64(corner.y), width: F64(size.x), height: F64(size.y) }
  })
}

fn expect_llamas_in_sight(tab: BrowserTab, world: Valley, window: (Int, Int)) {
  panels = tab.bounding_boxes(css(".panel, .hint"))
  llamas = llama_boxes(world, window)
  expect llamas.size >= 21 and llamas.all(llama => is_inside(llama, window))
  expect (window, panels.filter(panel => llamas.any(llama => llama.overlaps(panel))))
    == (window, [])
  expect tab.bounding_boxes(css("button")).all(button => is_inside(button, window))
}

fn expect_card_clear(tab: BrowserTab, window: (Int, Int)) {
  card = tab.bounding_box(css(".portrait"))
  others = tab.bounding_boxes(css(".panel:not(.portrait), .hint, .toast"))
  expect (window, others.filter(other => other.overlaps(card))) == (window, [])
  expect is_inside(card, window) and not tab.overflows_horizontally(css(".portrait"))
  parts = tab.bounding_boxes(css(".portrait :is(h2, button, dt, dd)"))
  expect parts.size == 8 and parts.all(part => is_inside(part, window))
}

fn tap_blue_llama(tab: BrowserTab, device: Device, world: Valley, window: (Int, Int)) {
  tap_pixel(
    tab,
    device,
    pixel_of(perspective.to_picture(world.llamas[2].at - vec2(0, 2.7)), window),
  )
}

test "on a first visit with a sideways phone, all the llamas and buttons show" {
  set_time_limit(10m)
  window = each((568, 320), (640, 360), (667, 375), (844, 390))
  expect_llamas_in_sight(visit_by(:finger, window), Valley.opening(92), window)
}

test "on a small sideways phone a card is whole and clear, whether or not the valley is kept" {
  set_time_limit(10m)
  (device, window) = (each(Device.all), each((568, 320), (667, 375)))
  tab = visit_by(device, window)
  tab.press("p")
  wait(500ms)
  tap_blue_llama(tab, device, Valley.opening(92), window)
  expect_card_clear(tab, window)

  tab.store(:local, "valley/0", none)
  expect tab.is_visible(unkept)
  expect_card_clear(tab, window)
}

// These cover the README's range, and both sides of each size at which the style sheet changes.
fn in_each_window(tab: BrowserTab, check: fn((Int, Int))) {
  for width in [568, 600, 640, 641, 672, 673, 715, 760, 799, 800, 844, 880, 932] {
    for height in [320, 340, 360, 375, 430] {
      tab.resize(width, height)
      check((width, height))
    }
  }
}

test "in any small sideways window, nothing covers a llama on a first visit, kept or not" {
  set_time_limit(20m)
  (device, is_kept) = (each(Device.all), each(true, false))
  tab = visit_by(device, (568, 320))
  tab.set_storage_full(not is_kept)
  tab.press("p")
  expect tab.is_visible(unkept) == not is_kept
  world = Valley.opening(92)
  in_each_window(tab, window => expect_llamas_in_sight(tab, world, window))
}

test "in any small sideways window, a card is clear with a toast, a warning and a hint showing" {
  set_time_limit(20m)
  device = each(Device.all)
  tab = visit_by(device, (568, 320))
  play_until(tab, 0, 11)
  world = kept_at(tab, 0).valley
  tap_blue_llama(tab, device, world, (568, 320))
  tab.store(:local, "valley/0", none)
  expect tab.is_visible(unkept) and tab.count(css(".toast")) == 1
  in_each_window(tab, window => {
    expect_card_clear(tab, window)
    toast = tab.bounding_box(css(".toast"))
    expect not tab.bounding_boxes(css(".panel, .hint")).any(panel => panel.overlaps(toast))
  })
}

test "in any small sideways window, the toolbar is one row, with room for its longest words" {
  set_time_limit(20m)
  tab = visit_by(each(Device.all), (568, 320))
  tab.press("f")
  expect becomes_true(60s, () => tab.has_text(css(".toolbar"), "drawn to salt"))
  tab.press("p")
  in_each_window(tab, window => {
    expect (window, tab.bounding_box(css(".toolbar")).height < 60) == (window, true)
    expect not tab.overflows_horizontally(css(".toolbar, .tool"))
  })
}
