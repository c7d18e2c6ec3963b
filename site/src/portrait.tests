import shading { Vec2, vec2 }
import test_tabs { BrowserTab, css, wait }
import ./keeping { kept_at, open_with, play_until }
import ./life/samples { just_set_off, pennant_plot }
import ./life/valley { Valley, are_alike }
import ./looking {
  Device, double_tap_pixel, ground_behind, middle_of, open_valley, pixel_of_ground, tap_button,
  tap_ground, tap_llama, tap_pixel, visit,
}
import ./snapshot { Snapshot }

with test_tabs

test "a tapped llama's card gives its name, its hunger, and the smell against its tolerance" {
  set_time_limit(10m)
  tab = open_valley(is_paused: true)
  twin = Valley.opening(92)
  smell_under =
    twin.llamas.map(animal => twin.pasture.piles.smell_at(terrain.spot_under(animal.at)))
  animal = twin.llamas.max_by(animal => smell_under[animal.id]) else panic("no llamas")
  hunger = 100 - twin.pasture.ledger.bellies[animal.id].food / 15

  tap_llama(tab, animal)
  expect tab.texts(css(".portrait h2")) == [animal.name()]
  expect tab.texts(css(".portrait p"))
    == [describe(animal.activity, smell_under[animal.id] > 8 + hunger / 2)]
  expect tab.texts(css(".figures div"))
    == ["Hunger {hunger}%", "Smell here {smell_under[animal.id]}", "Tolerance {8 + hunger / 2}"]

  tab.click("Close")
  expect tab.count(css(".portrait")) == 0
}

test "a cria's card says that it's one, until it has grown up" {
  set_time_limit(10m)
  tab = visit()
  play_until(tab, 0, 30)
  tap_llama(tab, kept_at(tab, 0).valley.llamas[21])
  expect tab.texts(css(".portrait h2")) == ["Ch'iti, a cria"]
  play_until(tab, 0, 620)
  expect tab.texts(css(".portrait h2")) == ["Ch'iti"]
}

expect describe(:walking(:pile), false) == "Walking to a familiar pile"

test "a llama's card says that it's walking to the pennant, and a reload doesn't change its walk" {
  set_time_limit(10m)
  (world, id) = just_set_off()
  tab = open_with([Snapshot { number: 92, is_paused: false, between_ticks: 0.0, valley: world }])
  tab.press("p")
  walker = kept_at(tab, 0).valley.llamas[id]
  tap_llama(tab, walker)
  expect tab.texts(css(".portrait h2")) == [walker.name()]
  expect tab.texts(css(".portrait p")) == ["Walking to the pennant"]

  tab.reload()
  play_until(tab, 0, 60)
  later = kept_at(tab, 0).valley
  var twin = copy world
  while twin.ticks < later.ticks { twin.tick() }
  expect are_alike(later, twin) and later.pasture.piles.all.any(pile => pile.spot == pennant_plot)
}

test "a finger picks a red llama on a sideways phone, and the next tap leads its herd" {
  set_time_limit(10m)
  tab = visit(device: :finger, window: (844, 390))
  tab.press("p")
  wait(500ms)
  tab.tap("Lead the red herd")
  tap_ground(tab, vec2(18.5, 69.5), device: :finger)
  play_until(tab, 0, 12)

  tap_pixel(tab, :finger, vec2(260, 201))
  expect tab.count(css(".portrait.red")) == 1
  tap_ground(tab, vec2(70.5, 50.5), device: :finger)
  world = kept_at(tab, 0).valley
  expect (world.herds[0].site - vec2(70.5, 50.5)).length() < 0.5 and world.licks.all.size == 1

  tab.tap("Close")
  expect tab.count(css(".portrait")) == 0
}

// Zooms right in on this pixel, so that what's there can be dragged anywhere in the window.
fn pinch_open(tab: BrowserTab, pixel: Vec2) {
  (x, y) = (F64(pixel.x), F64(pixel.y))
  for (finger, side) in [(1, -1.0), (2, 1.0)] {
    tab.finger_down(css("canvas"), x + side * 15.0, y, finger: finger)
  }

  for (finger, side) in [(1, -1.0), (2, 1.0)] {
    tab.finger_move(css("canvas"), x + side * 75.0, y, finger: finger)
  }

  for finger in [1, 2] { tab.finger_up(finger: finger) }
}

fn drag(tab: BrowserTab, from: Vec2, to: Vec2) {
  tab.finger_down(css("canvas"), F64(from.x), F64(from.y))
  tab.finger_move(css("canvas"), F64(to.x), F64(to.y))
  tab.finger_up()
}

test "a tap or a double tap picks a llama under any button of its card, and presses nothing" {
  set_time_limit(10m)
  (device, window) = (each(Device.all), each((844, 390), (390, 800)))
  tab = visit(device: device, window: window)
  tab.press("p")
  wait(500ms)
  var pixel = pixel_of_ground(ground_behind(Valley.opening(92).llamas[2]), window)
  pinch_open(tab, pixel)
  tap_pixel(tab, device, pixel)
  for place in tab.bounding_boxes(css(".portrait button")).map(middle_of) {
    for is_double in [false, true] {
      wait(1s)
      tap_button(tab, device, "Close")
      expect tab.count(css(".portrait")) == 0
      wait(1s)

      // A drag has to be longer than a tap's slack, so it takes a detour.
      aside = vec2(F32(window.0), F32(window.1)) * vec2(0.5, 0.7)
      drag(tab, pixel, aside)
      drag(tab, aside, place)
      pixel = place
      wait(1s)
      if is_double { double_tap_pixel(tab, device, pixel) } else { tap_pixel(tab, device, pixel) }
      wait(1s)
      expect tab.count(css(".portrait.blue")) == 1
      expect tab.attribute("Lead the blue herd", "aria-pressed") == "true"
    }
  }
}
