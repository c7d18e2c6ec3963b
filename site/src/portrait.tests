import shading { vec2 }
import test_tabs { css, wait }
import ./keeping { kept_at, open_with, play_until }
import ./life/valley { Valley, are_alike, just_set_off, pennant_plot }
import ./looking { open_valley, pixel_of, tap_ground, tap_pixel, visit_by }
import ./picture/perspective
import ./snapshot { Snapshot }

with test_tabs

test "a tapped llama's card gives its name, its hunger, and the smell against its tolerance" {
  set_time_limit(10m)
  tab = open_valley(is_paused: true)
  twin = Valley.opening(92)
  smell_under =
    twin.llamas.map(animal => twin.pasture.piles.smell_at(terrain.spot_under(animal.at)))
  animal = twin.llamas.max_by(animal => smell_under[animal.id]) else panic("no llamas")
  hunger = 100 - twin.pasture.ledger.bellies[animal.id].food / 15

  tap_ground(tab, animal.at - vec2(0, 2.75))
  expect tab.texts(css(".portrait h2")) == [animal.name()]
  expect tab.texts(css(".portrait p"))
    == [describe(animal.activity, smell_under[animal.id] > 8 + hunger / 2)]
  expect tab.texts(css(".figures div"))
    == ["Hunger {hunger}%", "Smell here {smell_under[animal.id]}", "Tolerance {8 + hunger / 2}"]

  tab.click("Close")
  expect tab.count(css(".portrait")) == 0
}

test "a llama's card says that it's walking to the pennant, and a reload doesn't change its walk" {
  set_time_limit(10m)
  (world, id) = just_set_off()
  tab = open_with([Snapshot { number: 92, is_paused: false, between_ticks: 0.0, valley: world }])
  tab.press("p")
  walker = kept_at(tab, 0).valley.llamas[id]
  tap_ground(tab, walker.at - vec2(0, 2.75))
  expect tab.texts(css(".portrait h2")) == [walker.name()]
  expect tab.texts(css(".portrait p")) == ["Walking to the pennant"]

  tab.reload()
  play_until(tab, 0, 60)
  later = kept_at(tab, 0).valley
  var twin = copy world
  while twin.ticks < later.ticks { twin.tick() }
  expect are_alike(later, twin) and later.pasture.piles.all.any(pile => pile.spot == pennant_plot)
}

test "a finger picks a red llama on a sideways phone, and the next tap leads its herd" {
  set_time_limit(10m)
  window = (844, 390)
  tab = visit_by(:finger, window)
  tab.press("p")
  wait(500ms)
  tab.tap("Lead the red herd")
  tap_pixel(tab, :finger, pixel_of(perspective.to_picture(vec2(18.5, 69.5)), window))
  play_until(tab, 0, 12)

  tap_pixel(tab, :finger, vec2(260, 201))
  expect tab.count(css(".portrait.red")) == 1
  tap_pixel(tab, :finger, pixel_of(perspective.to_picture(vec2(70.5, 50.5)), window))
  world = kept_at(tab, 0).valley
  expect (world.herds[0].site - vec2(70.5, 50.5)).length() < 0.5 and world.licks.all.size == 1

  tab.tap("Close")
  expect tab.count(css(".portrait")) == 0
}
