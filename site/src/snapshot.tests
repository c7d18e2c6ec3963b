import json { Tree }
import shading { vec2 }
import ./life/samples { just_won, run }
import ./life/terrain
import ./life/valley { are_alike }
import ./picture/cover
import ./picture/marks
import ./picture/setting { Setting }
import ./picture/wings
import ./rules/grid
import ./rules/nutrients
import ./target { Target }

// It has trees, worn paths and a growing cria, and it's paused in the middle of a second, with the
// blue herd on its way to a lick.
pub fn busy_snapshot() -> Snapshot {
  var world = Valley.opening(92)
  run(edit world, 420)
  world.toggle_lick(vec2(40, 50))
  world.lead(2, vec2(40, 50))
  for _ in 0..23 { world.tick() }
  expect not world.traces.trees.is_empty() and world.traces.wear.any(worn => worn > 0.2)
  expect 0 < world.llamas[21].growth < 1 and world.herds[2].plan == :led
  Snapshot { number: 92, is_paused: true, between_ticks: 0.3, valley: world }
}

test "a valley that's read back is the same in every detail as its twin, ten minutes on too" {
  var twin = busy_snapshot()
  var back = Snapshot.read(twin.text()) else panic("it was refused")
  expect (back.number, back.is_paused, back.between_ticks) == (92, true, 0.3)
  expect are_alike(back.valley, twin.valley)

  run(edit back.valley, 600)
  run(edit twin.valley, 600)
  expect are_alike(back.valley, twin.valley)
}

test "a valley reads back at every tick, while piles are started and a cria is born" {
  set_time_limit(3m)
  var saved = Snapshot.begin(92)
  saved.valley.lead(0, vec2(80, 60))
  for _ in 0..600 {
    saved.valley.tick()
    expect saved.is_sound()
  }

  expect saved.valley.llamas.size == 22
    and saved.valley.pasture.piles.all.size > Valley.opening(92).pasture.piles.all.size
}

test "a won valley reads back with the time of its win, after the ice has drawn back too" {
  var saved = Snapshot { ..Snapshot.begin(92), valley: just_won() }
  age = saved.valley.age()
  for seconds in [0, 1500] {
    run(edit saved.valley, seconds)
    expect Snapshot.read(saved.text())?.valley.age_at_win() == age
  }
}

// A file as somebody might edit it. A path's steps are separated by dots.
pub type Draft { tree: Tree }

pub fn Draft.of(saved: Snapshot) -> Draft { Draft { tree: json.parse(saved.text()).tree() } }

pub fn Draft.text(self) -> Text { @tree.json() }

fn Draft.get(self, path: Str) -> Text {
  var tree = copy @tree
  tree.edit_at(path.split('.').list(), found => found.json()) else panic("there's no {path}")
}

fn Draft.set(take self, path: Str, value: Str) -> Draft {
  expect @tree.put_at(path.split('.').list(), json.parse(value).tree())
  self
}

fn Draft.push(take self, path: Str, value: Str) -> Draft {
  expect @tree.push_at(path.split('.').list(), json.parse(value).tree())
  self
}

fn Draft.opens(self) -> Bool { Snapshot.read(@text()) is not none }

const plots = "valley.pasture.ledger.plots"
const bellies = "valley.pasture.ledger.bellies"

// This plot of the meadow is in the last row, where nothing grazes.
const spare_plot = "{plots}.10348"

fn Draft.add_soil(take self, amount: Int) -> Draft {
  soil = @get("{spare_plot}.soil").to_int() else panic("it's a number")
  @set("{spare_plot}.soil", "{soil + amount}")
}

fn Draft.add_pile(take self, x: Int, y: Int) -> Draft {
  @push("valley.pasture.piles.all", json.fill(`{"spot": {"x": ?, "y": ?}}`, x, y))
}

fn Draft.with_licks(take self, count: Int) -> Draft {
  licks = List.filled_by(count, k => json.fill(`{"at": {"x": ?, "y": 50}}`, 30 + k * 5))
  @set("valley.licks.all", "[{licks.join(",")}]")
}

fn Draft.add_llama(take self, id: Int) -> Draft {
  sibling = @get("valley.llamas.{id % 3}")
  @push("valley.llamas", sibling).set("valley.llamas.{id}.id", "{id}").push(bellies, "\{}")
}

// Each of these breaks one of the rules that are proved of any valley that's opened.
pub fn lawless_files() -> List<Text> {
  good = Draft.of(Snapshot.begin(92))
  var crowded = copy good, herdless = copy good
  for id in 21..34 { crowded = crowded.add_llama(id) }
  for id in 2..21 by 3 { herdless = herdless.set("valley.llamas.{id}.herd", "0") }
  [
    good.add_soil(1).text(),
    good.add_pile(30, 40).add_pile(42, 40).text(),
    crowded.text(),
    good.with_licks(5).text(),
    herdless.text(),
  ]
}

test "a nutrient too many, piles 12 apart, 34 llamas, five licks and an empty herd are refused" {
  for text in lawless_files() { expect Snapshot.read(text) is none }
}

test "an edited valley that keeps the rules opens" {
  good = Draft.of(Snapshot.begin(92))
  expect good.add_soil(0).opens()
  expect good.add_pile(30, 40).add_pile(43, 40).opens()
  expect good.with_licks(4).opens()
  expect good.set("valley.ticks", "1800").add_llama(21).opens()
  expect Snapshot.read(json.pretty(good.text())) is not none
}

test "a valley that breaks any other rule is refused" {
  set_time_limit(2m)
  good = Draft.of(busy_snapshot())
  wall = `{"x": 1, "y": 50}`
  for (path, value) in [
    ("number", "0"),
    ("number", "10000"),
    ("between_ticks", "1"),
    ("between_ticks", "-0.5"),
    ("valley.ticks", "1699"),
    ("valley.ticks", "9223372036854775807"),
    ("valley.rng", "[0, 0, 0, 0]"),
    ("valley.won_at", "5000"),
    ("valley.chain.rings", "9"),
    ("valley.chain.paces_to_ice", "10"),
    ("valley.chain.path", "[]"),
    ("valley.chain.cut_off", `[{"at": {"x": 40, "y": 30}, "radius": 5}]`),
    ("valley.herds", "[]"),
    ("valley.herds.1.id", "0"),
    ("valley.herds.1.site", wall),
    ("valley.herds.1.seconds", "9223372036854775807"),
    ("valley.llamas.4.id", "5"),
    ("valley.llamas.4.herd", "2"),
    ("valley.llamas.4.at", `{"x": 64, "y": 23}`),
    ("valley.llamas.4.goal", `{"x": 55, "y": 5}`),
    ("valley.llamas.4.growth", "1.5"),
    ("valley.llamas.4.ticks_left", "121"),
    ("valley.llamas.4.pose.x", `"NaN"`),
    ("valley.llamas.4.last_pose.lie", "40"),
    ("valley.licks.all.0.at", wall),
    ("valley.licks.all.0.salt", "0"),
    ("valley.licks.all.0.salt", "19"),
    ("valley.pasture.piles.all.0.smell", "161"),
    ("valley.traces.wear", "[0]"),
    ("valley.traces.wear.7", "2"),
    ("valley.traces.trees.0.at", wall),
    ("valley.traces.trees.0.growth", "50"),
    ("valley.weather", "1"),
  ] {
    expect not good.set(path, value).opens()
  }

  expect good.opens() and not good.add_pile(64, 23).opens()
  expect not good.push("valley.traces.trees", good.get("valley.traces.trees.0")).opens()
}

test "nutrients can't be where they could never have got to, and llamas need their rings" {
  good = Draft.of(Snapshot.begin(92))
  (gravel, meadow) = ("{plots}.4200", "{plots}.10349")
  expect not good.add_soil(-1).set("{gravel}.soil", "1").opens()
  expect not good.add_soil(-1).set("{meadow}.dung", "1").opens()

  plants = good.get("{meadow}.plants").to_int() else panic("it's a number")
  expect good.add_soil(plants - 100).set("{meadow}.plants", "100").opens()
  expect not good.add_soil(plants - 101).set("{meadow}.plants", "101").opens()

  // Two rings are enough for one cria, but not before its time.
  expect not good.add_llama(21).opens()
  expect not good.set("valley.ticks", "3600").add_llama(21).add_llama(22).opens()
}

test "a win can't be taken back, or moved to a time that the valley hasn't had" {
  world = just_won()
  good = Draft.of(Snapshot { ..Snapshot.begin(92), valley: world })
  expect good.opens()
  for time in ["null", "1700", "{world.ticks + 10}"] {
    expect not good.set("valley.won_at", time).opens()
  }
}

test "what isn't a whole valley is refused" {
  good = Snapshot.begin(92).text()
  for text in ["", "null", "\{}", good[..good.size / 2], good + good, "[".repeat(100_000)] {
    expect Snapshot.read(text) is none
  }
}

// The path to each number in this part of a file, leaving out all but the first of a list's items.
fn paths_to_numbers(tree: Tree, path: Str) -> List<Text> {
  match tree {
    :number(_) => [path]
    :list(items) => paths_to_numbers(items.first() else return [], "{path}.0")
    :object(_) => {
      var paths = List<Text>()
      for member in tree.root().entries() {
        paths.append(paths_to_numbers(member.value.tree(), "{path}.{member.name}"))
      }

      paths
    }
    else => []
  }
}

test "whatever any number is changed to, the file is refused or its valley plays on" {
  set_time_limit(10m)
  good = Draft.of(busy_snapshot())
  value = each("0", "-1", "99", "1e30", `"NaN"`, "999999990000", "9223372036854775807")
  paths = paths_to_numbers(good.tree, "")
  expect paths.size > 40
  for path in paths {
    var back = Snapshot.read(good.set(path[1..], value).text()) else continue
    expect back.valley.age() >= 0 and cover.survey(back.valley).size == 10_400
    _ = Target.under(vec2(0, 80), back.valley, F32(back.between_ticks))
    _ = marks.circles(back.valley, marks.Attention { pointer: vec2(40, 50) }, 0)
    _ = wings.fliers(back.valley, Setting.new(back.valley.seconds(), 1, 16))
    run(edit back.valley, 20)
    expect back.is_sound()
  }
}

// It's green all over, with as many fresh piles as fit, and a chain that matches none of them. That
// makes the most work for the checks.
pub fn crowded_file() -> Text {
  var spots = List<grid.Spot>()
  for index in 0..grid.plot_count {
    spot = grid.Spot.from_index(index)
    is_free = spots.all(other => not other.is_within(12, spot))
    if is_free and terrain.is_on_floor(terrain.center_of(spot), 16) { spots.push(spot) }
  }

  var green = List.filled_by(grid.plot_count, index => {
    is_by_pile = spots.any(spot => spot.is_within(10, grid.Spot.from_index(index)))
    nutrients.Plot { plants: if is_by_pile { 20 } else { 0 } }
  })

  green[10_348].soil = 600_000 - green.sum(plot => plot.plants)
  var draft = Draft.of(Snapshot.begin(92)).set(plots, json.encode(green))
  draft = draft.set("valley.pasture.piles.all", "[]")
  for id in 0..21 { draft = draft.set("{bellies}.{id}", "\{}") }
  for k, spot in spots {
    draft = draft.add_pile(spot.x, spot.y).set("valley.pasture.piles.all.{k}.smell", "160")
  }

  expect spots.size > 40
  draft.text()
}
