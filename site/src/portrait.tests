import shading { vec2 }
import test_tabs { css }
import ./life/valley { Valley }
import ./looking { open_valley, tap_ground }

with test_tabs

test "a tapped llama's card gives its name, its hunger, and the smell against its tolerance" {
  set_time_limit(10m)
  tab = open_valley(is_paused: true)
  twin = Valley.opening(92)
  smell_under =
    twin.llamas.map(animal => twin.pasture.piles.smell_at(terrain.spot_under(animal.at)))
  animal = twin.llamas.max_by(animal => smell_under[animal.id]) else panic("no llamas")
  hunger = 100 - twin.pasture.ledger.bellies[animal.id].food / 15

  tap_ground(tab, animal.at - vec2(0, 2.75))
  expect tab.texts(css(".portrait h2")) == [animal.name()]
  expect tab.texts(css(".portrait p"))
    == [describe(animal.activity, smell_under[animal.id] > 8 + hunger / 2)]
  expect tab.texts(css(".figures div"))
    == ["Hunger {hunger}%", "Smell here {smell_under[animal.id]}", "Tolerance {8 + hunger / 2}"]

  tab.click("Close")
  expect tab.count(css(".portrait")) == 0
}
