import math
import shading { Vec2, vec2 }
import test_tabs { BrowserTab, css, open_tab, wait }
import ./keeping { choose, open_with }
import ./life/chain { Garden }
import ./life/samples { grow_garden }
import ./life/terrain
import ./life/valley { Valley, stand_still }
import ./looking {
  color_at_pixel, color_in_picture, color_on_ground, is_gray, is_green, is_turquoise, is_yarn, look,
  open_valley, pixel_of_ground, shows_above, tap_ground, usual_window,
}
import ./picture/figures
import ./picture/marks
import ./picture/setting { Setting }
import ./picture/wings
import ./rules/grid { Spot }
import ./snapshot { Snapshot }

with test_tabs

test "the valley is gray gravel, with a green edge and a tarn" {
  set_time_limit(10m)
  tab = open_valley()
  expect is_gray(color_on_ground(tab, vec2(38, 40)))
  expect is_green(color_on_ground(tab, vec2(10, 94)))
  expect is_turquoise(color_on_ground(tab, vec2(64, 23)))
}

test "a glacier fills the head of the valley, between rock walls and under the sky" {
  set_time_limit(10m)
  tab = open_valley()
  (snowfield, cliff) = (color_in_picture(tab, vec2(-12, 26)), color_on_ground(tab, vec2(50, 12)))
  expect min(snowfield.r, snowfield.b) > 200
  expect cliff.b > 180 and cliff.b > cliff.r + 25

  (wall, sky) = (color_in_picture(tab, vec2(70, 40)), color_in_picture(tab, vec2(-35, 1)))
  expect wall.r > wall.g and wall.b < 150
  expect sky.b > 200 and sky.b > sky.r + 40
}

fn elbow_room(valley: Valley, at: Vec2) -> F32 {
  valley.llamas.map(other => (other.at - at).length()).sorted()[1]
}

test "each llama is drawn where it is, in its herd's colors" {
  set_time_limit(10m)
  tab = open_valley(is_paused: true)

  // The same steps give the same valley.
  twin = Valley.opening(92)
  for herd in 0..3 {
    nearest = twin.llamas
        .filter(animal => animal.herd == herd)
        .max_by(animal => elbow_room(twin, animal.at))
      else panic("no herd")
    expect shows_above(tab, nearest.at, 1, color => is_yarn(herd, color))
    expect not shows_above(tab, nearest.at, 1, color => is_yarn((herd + 1) % 3, color))
  }
}

// A fresh pile on what was bare gravel, whose ring has grown, and which no llama hides.
fn deserted_garden(valley: Valley) -> Vec2? {
  pile = try valley.pasture.piles.all.first_where(pile => {
    center = terrain.center_of(pile.spot)
    east = terrain.spot_under(center + vec2(4, 0))
    terrain.richness(east) == 0
      and valley.pasture.ledger.at(east).plants > 50
      and pile.smell > 100
      and valley.llamas.all(animal => (animal.at - center).length() > 10)
  })

  terrain.center_of(pile.spot)
}

test "a pile is drawn with its fumes, and a ring of grass grows around it" {
  set_time_limit(10m)
  tab = open_valley()
  var twin = Valley.opening(92)
  var ticks = 0
  while ticks < 10 or deserted_garden(twin) is none {
    twin.tick()
    ticks += 1
  }

  wait(100ms * (ticks - 8))
  look(tab)
  center = deserted_garden(twin) else panic("the loop ended on one")
  expect shows_above(
    tab,
    center + vec2(0, 1),
    0.6,
    color => max(color.r, color.g) < 80 and color.r > color.b,
  )
  expect shows_above(
    tab,
    center - vec2(0, 3),
    1,
    color => color.r > 200 and color.g > 180 and color.b < 150,
  )
  expect shows_above(tab, center + vec2(4.5, 0), 0.5, is_green)
}

test "night falls, and the valley can still be seen" {
  set_time_limit(10m)
  tab = open_valley()
  tab.click("Fast forward")
  wait(35.5s)  // This is midnight, when the moon is in the middle of the sky.
  look(tab)
  (sky, meadow) = (color_in_picture(tab, vec2(-35, 1)), color_on_ground(tab, vec2(20, 106)))
  expect sky.r < 90 and sky.b > sky.r
  expect 30 < meadow.g < 120 and meadow.g > meadow.r
  expect color_in_picture(tab, vec2(0, 10)).r > 180
}

test "a tree is drawn in a garden that has been left" {
  set_time_limit(10m)
  tab = open_valley()
  var twin = Valley.opening(92), ticks = 0
  while not twin.traces.trees.any(tree => tree.growth > 0.5)
      or Setting.new(twin.seconds(), 1, 0).sunlight.g < 0.6 {
    twin.tick()
    ticks += 1
  }

  tab.click("Fast forward")
  wait(20ms * ticks)
  look(tab)
  tree = twin.traces.trees[0]
  expect shows_above(tab, tree.at, 0.5, color => color.r > color.g + 50 and color.g > color.b)
  expect shows_above(tab, tree.at - vec2(0, 2), 1, color => is_green(color) and color.r < 80)
}

test "a condor, a butterfly and a boulder are drawn where they are" {
  set_time_limit(10m)
  tab = open_valley(is_paused: true)
  twin = Valley.opening(92)
  fliers = wings.fliers(twin, Setting.new(twin.seconds(), 1, 16))
  condor = fliers.last() else panic("it's day")
  expect color_in_picture(tab, condor.at).b < 70

  butterfly = fliers
      .filter(flier => flier.color.r < 0.5 and not flier.is_condor)
      .max_by(flier => flier.beat)
    else panic("no blue one")
  expect color_in_picture(
    tab,
    butterfly.at + shading.direction(butterfly.tilt - 0.5) * (butterfly.size * 0.5),
  ).b > 170

  // This one stands in the meadow, so it's the only gray thing there.
  boulder = figures.far_to_near(twin, 0)
      .filter(figure => figure.kind is :boulder(_) and figure.at.y > 90)
      .max_by(figure => figure.scale)
    else panic("no boulder")
  expect is_gray(color_on_ground(tab, boulder.at - vec2(0, 1)))
}

test "a garden has flowers, and the way to it is worn pale" {
  set_time_limit(10m)
  tab = open_valley(is_paused: true)
  twin = Valley.opening(92)

  // The second pile's flowers are pink.
  center = terrain.center_of(twin.pasture.piles.all[1].spot)
  expect shows_above(
    tab,
    center + vec2(4, 3),
    1.5,
    color => color.r > color.g + 60 and color.b > 100,
  )

  trodden = List
      .filled_by(grid.plot_count, index => Spot.from_index(index))
      .filter(spot => spot.x > 50 and twin.pasture.ledger.at(spot).soil == 0)
      .max_by(spot => twin.traces.wear[spot.index()])
    else panic("no gravel")
  path = color_on_ground(tab, terrain.center_of(trodden))
  expect path.r > path.b + 12
}

test "dots join the gardens of the chain" {
  set_time_limit(10m)
  tab = open_valley()
  var twin = Valley.opening(92), ticks = 0
  while marks.circles(twin, marks.Attention {}, 0).size < 3 {
    twin.tick()
    ticks += 1
  }

  tab.click("Fast forward")
  wait(20ms * ticks)
  look(tab)
  expect marks.circles(twin, marks.Attention {}, 0).any(dot => {
    color = color_on_ground(tab, dot.center)
    color.g > 215 and color.g > color.b + 25
  })
}

// How many of eight places around a garden are purple. Grass or a llama may stand in front of some.
fn purple_around(tab: BrowserTab, garden: Garden) -> Int {
  List
    .filled_by(8, k => garden.at + shading.direction(F32(k) * math.tau / 8) * (garden.radius + 1.5))
    .map(at => color_on_ground(tab, at))
    .count(color => color.r > 150 and color.g < 110 and color.b > 200)
}

test "a garden that's not yet linked is circled, by day and by night, until it's linked" {
  set_time_limit(10m)
  is_night = each(false, true)
  var world = Valley.opening(92)
  if is_night { stand_still(edit world, 178) }
  expect Setting.new(world.seconds(), 1, 16).night == (if is_night { 1 } else { 0 })
  grow_garden(edit world, Spot { x: 40, y: 40 }, 4)
  apart = Snapshot { number: 92, is_paused: true, between_ticks: 0.0, valley: world }
  grow_garden(edit world, Spot { x: 41, y: 56 }, 4)

  tab = open_with([apart, Snapshot { ..apart, valley: world }])
  [garden] = apart.valley.chain.cut_off else panic("one is cut off")
  expect tab.has_text(css(".progress"), "with 1 not yet linked")
  expect purple_around(tab, garden) >= 6
  expect apart.valley.chain.path.size == 2
  for linked in apart.valley.chain.path { expect purple_around(tab, linked) == 0 }

  tab.press("v")
  choose(tab, 1, "Open")
  look(tab)
  expect not tab.has_text(css(".progress"), "not yet linked") and purple_around(tab, garden) == 0
}

test "the wheel zooms in, and a drag moves the picture" {
  set_time_limit(10m)
  tab = open_valley()

  // The wheel is turned over the middle of the window, and each notch zooms by 1.35.
  middle = vec2(400, 250)
  zoomed_tarn = middle + (pixel_of_ground(vec2(64, 23), usual_window) - middle) * 2.46
  expect not is_turquoise(color_at_pixel(tab, zoomed_tarn))
  for _ in 0..3 { tab.scroll_by(css("canvas"), 0.0, -300.0) }
  look(tab)
  expect is_turquoise(color_at_pixel(tab, zoomed_tarn))

  tab.point_at(css("canvas"), 500.0, 200.0)
  tab.pointer_down()
  tab.point_at(css("canvas"), 300.0, 350.0)
  tab.pointer_up()
  look(tab)
  expect is_turquoise(color_at_pixel(tab, zoomed_tarn + vec2(-200, 150)))
}

test "the valley outlasts a GPU that's lost" {
  set_time_limit(10m)
  tab = open_valley(is_paused: true)
  tap_ground(tab, vec2(36, 50))
  tab.lose_gpu()
  wait(10s)
  look(tab)
  expect tab.texts(css(".salt")) == ["Salt lick 2 of 4 out"]
  expect is_green(color_on_ground(tab, vec2(20, 106)))
}

test "a browser with no GPU is told so" {
  expect open_tab("/").is_visible("This page needs WebGPU.")
}
