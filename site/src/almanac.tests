import shading { vec2 }
import test_tabs { BrowserTab, css, wait }
import ./life/valley { Valley }
import ./looking { open_valley, tap_ground }

with test_tabs

test "the almanac says where the nutrients are, and how far the chain has got" {
  set_time_limit(10m)
  tab = open_valley(is_paused: true)
  ledger = Valley.opening().pasture.ledger
  expect tab.texts(css(".stores div")) == [
    "Soil {ledger.plots.sum(plot => plot.soil).with_commas()}",
    "Plants {ledger.plots.sum(plot => plot.plants).with_commas()}",
    "Llamas {ledger.bellies.sum(belly => belly.food + belly.waste).with_commas()}",
    "Dung {ledger.plots.sum(plot => plot.dung).with_commas()}",
  ]
  expect tab.texts(css(".total")) == ["600,000 nutrients in all"]

  // The bar is divided in the same way.
  (bar, amounts) = (tab.bounding_box(css(".shares")), ledger.totals())
  for (store, amount) in [
    (Store.soil, amounts.soil),
    (Store.plants, amounts.plants),
    (Store.llamas, amounts.animals),
    (Store.dung, amounts.dung),
  ] {
    share = tab.bounding_box(css(".shares .in-{store.name}"))
    expect share.width.is_near(bar.width * F64(amount) / 600_000.0, 1.0)
  }

  expect tab.texts(css(".progress"))
    == ["2 rings on the gravel. The chain is 54 paces from the ice."]
}

test "the almanac counts the rings that are cut off" {
  cut_off = [chain.Garden { at: vec2(50, 30), radius: 5 }]
  expect progress(Chain { rings: 1, cut_off })
    == "1 ring on the gravel, with 1 not yet linked. No chain has left the meadow yet."
}

test "a birth is announced" {
  set_time_limit(10m)
  tab = open_valley()
  expect tab.count(css(".toast")) == 0
  wait(11s)
  expect tab.has_text(css(".toast"), "Ch'iti is born to the red herd.")
}

fn paces_shown(tab: BrowserTab) -> Int? {
  (_, rest) = tab.texts(css(".progress"))[0].cut_text("The chain is ")
  (try rest).cut(' ').0.to_int()
}

test "a viewer who leads fed herds up the valley reaches the ice, and is told so" {
  set_time_limit(40m)
  tab = open_valley()
  tab.click("Fast forward")
  for _ in 0..400 {
    paces = paces_shown(tab) else break
    for id, herd in [".red", ".gold", ".blue"] {
      if not tab.has_text(css(herd), "resting") { continue }
      tab.press("{id + 1}")
      tap_ground(tab, vec2(44, F32(paces) + 4))
      tab.press("s")
    }

    wait(1s)
  }

  expect tab.has_text(css(".progress"), "The chain has reached the ice.")
  expect tab.has_text(css(".toast"), "The gardens have reached the ice!")
  expect tab.texts(css(".total")) == ["600,000 nutrients in all"]
}
