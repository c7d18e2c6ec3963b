import shading { vec2 }
import test_tabs { BrowserTab, becomes_true, css, wait }
import ./life/samples { grow_garden, one_pace_short, top_pile }
import ./life/valley { Valley, stand_still }
import ./looking { cheers, open_valley, tap_ground, visit }
import ./rules/grid

with test_tabs

test "the almanac says where the nutrients are, and how far the chain has got" {
  set_time_limit(10m)
  tab = open_valley(is_paused: true)
  ledger = Valley.opening(92).pasture.ledger
  expect tab.texts(css(".stores div")) == [
    "Soil {ledger.plots.sum(plot => plot.soil).with_commas()}",
    "Plants {ledger.plots.sum(plot => plot.plants).with_commas()}",
    "Llamas {ledger.bellies.sum(belly => belly.food + belly.waste).with_commas()}",
    "Dung {ledger.plots.sum(plot => plot.dung).with_commas()}",
  ]
  expect tab.texts(css(".total")) == ["600,000 nutrients in all"]

  // The bar is divided in the same way.
  (bar, amounts) = (tab.bounding_box(css(".shares")), ledger.totals())
  for (store, amount) in [
    (Store.soil, amounts.soil),
    (Store.plants, amounts.plants),
    (Store.llamas, amounts.animals),
    (Store.dung, amounts.dung),
  ] {
    share = tab.bounding_box(css(".shares .in-{store.name}"))
    expect share.width.is_near(bar.width * F64(amount) / 600_000.0, 1.0)
  }

  expect tab.texts(css(".progress"))
    == ["2 rings on the gravel. The chain is 54 paces from the ice."]
}

test "the almanac counts the rings that are cut off" {
  cut_off = [chain.Garden { at: vec2(50, 30), radius: 5 }]
  expect progress(Chain { rings: 1, cut_off }, false)
    == "1 ring on the gravel, with 1 not yet linked. No chain has left the meadow yet."
}

fn progress_of(world: Valley) -> Text { progress(world.chain, world.is_won()) }

test "once the chain has reached the ice, the almanac says so, however far the ice draws back" {
  reached = "7 rings on the gravel. The chain has reached the ice."
  var world = one_pace_short()
  expect progress_of(world) == "7 rings on the gravel. The chain is 10 paces from the ice."

  grow_garden(edit world, top_pile, 5)
  expect world.chain.paces_to_ice == 9 and progress_of(world) == reached

  for gap in [10, 11] {
    while world.chain.paces_to_ice != gap { stand_still(edit world, 1) }
    expect progress_of(world) == "{reached} The ice has since drawn back, and is {gap} paces away."
  }

  grow_garden(edit world, top_pile, 7)
  expect world.chain.paces_to_ice == 9 and progress_of(world) == reached
}

test "after a win, a new ring is counted within a second, whether or not the ice has drawn back" {
  var world = one_pace_short()
  grow_garden(edit world, top_pile, 5)
  has_waited = each(false, true)
  if has_waited { stand_still(edit world, 300) }
  expect world.is_won() and world.chain.has_reached_ice() == not has_waited

  grow_garden(edit world, grid.Spot { x: 74, y: 44 }, 4)
  expect progress_of(world)
    .starts_with("8 rings on the gravel, with 1 not yet linked. The chain has reached the ice.")
}

test "a birth is announced" {
  set_time_limit(10m)
  tab = open_valley()
  expect tab.count(css(".toast")) == 0
  wait(11s)
  expect tab.has_text(css(".toast"), "Ch'iti is born to the red herd.")
}

test "the README's first ring comes as it says, early or late in the first half minute" {
  set_time_limit(10m)
  (delay, place) = each((1s, vec2(36, 45)), (15s, vec2(28, 50)), (30s, vec2(40, 40)))
  tab = visit()
  wait(delay)
  expect tab.texts(css(".progress"))
    == ["2 rings on the gravel. The chain is 54 paces from the ice."]
  tab.click("Lead the blue herd")
  tap_ground(tab, place)
  expect tab.has_text(css(".tool.blue"), "on its way")
  expect becomes_true(
    1m,
    () => tab.has_text(css(".progress"), "3 rings on the gravel, with 1 not yet linked."),
  )
}

fn paces_shown(tab: BrowserTab) -> Int? {
  (_, rest) = tab.texts(css(".progress"))[0].cut_text("The chain is ")
  (try rest).cut(' ').0.to_int()
}

// Leads each resting herd to this row, and lets five of the valley's seconds pass.
fn lead_resting_herds(tab: BrowserTab, row: Int) {
  for id, herd in [".red", ".gold", ".blue"] {
    if not tab.has_text(css(herd), "resting") { continue }
    tab.press("{id + 1}")
    tap_ground(tab, vec2(44, F32(row)))
    tab.press("s")
  }

  wait(1s)
}

fn has_drawn_back(tab: BrowserTab) -> Bool {
  tab.has_text(css(".progress"), "The ice has since drawn back")
}

test "a viewer who leads fed herds up the valley reaches the ice, and is cheered just once" {
  set_time_limit(40m)
  tab = open_valley()
  tab.click("Fast forward")
  for _ in 0..400 {
    paces = paces_shown(tab) else break
    expect cheers(tab) == 0

    // A pennant that's within reach of the top pile would get none of its own.
    lead_resting_herds(tab, paces + 2)
  }

  expect tab.has_text(css(".progress"), "The chain has reached the ice.")
  expect cheers(tab) == 1
  expect tab.texts(css(".total")) == ["600,000 nutrients in all"]

  // The viewer sits back, while the cheer fades and the ice draws away from the chain.
  wait(13s)
  for _ in 0..200 {
    expect cheers(tab) == 0 and tab.has_text(css(".progress"), "The chain has reached the ice.")
    if has_drawn_back(tab) { break }
    wait(1s)
  }

  expect tab.has_text(css(".progress"), "The ice has since drawn back, and is 10 paces away.")
  for _ in 0..100 {
    if not has_drawn_back(tab) { break }
    lead_resting_herds(tab, 14)
    expect cheers(tab) == 0
  }

  expect tab.texts(css(".progress"))[0].ends_with("The chain has reached the ice.")
}
