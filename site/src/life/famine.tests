// Over hours of play, the herds stay fed. Some hunger is real, since the best grass is often by
// fresh piles.
import random { Rng }
import shading { Vec2, vec2 }
import ../rules/grid
import ../rules/piles { herd_count }
import ../snapshot { Snapshot }
import ./model { plain_total }
import ./samples { coax, run }
import ./terrain
import ./valley { Valley, are_alike }

const hour = 3600

// The seconds that each herd has starved for, on end and in all.
data Famine { on_end: [Int; herd_count] = [0; 3], in_all: [Int; herd_count] = [0; 3] }

// Runs the valley for a second, by the end of which no herd may have starved for ten minutes.
fn Famine.watch_second(edit self, edit valley: Valley) {
  run(edit valley, 1)
  expect valley.age() < 0 or valley.age() % 60 != 0 or valley.is_sound()
  for id in 0..herd_count {
    members = valley.llamas.filter(animal => animal.herd == id)
    is_starving = members.sum(animal => valley.pasture.hunger(animal.id)) > 80 * members.size
    if is_starving { @in_all[id] += 1 }

    // This only looks every ten seconds, so a mouthful in between doesn't end a famine.
    if valley.ticks % 100 == 0 {
      @on_end[id] = if is_starving { @on_end[id] + 10 } else { 0 }
    }

    expect @on_end[id] < 600
  }
}

// A herd could wait for ever by stubble that's too short to bite, or by grass under the ice.
test "in three hours, no herd stays starving for ten minutes" {
  set_time_limit(10m)
  var valley = Valley.new(each(1, 2, 3)), famine = Famine {}
  for round in 0..3 * hour / 10 {
    if round < 150 { coax(edit valley) }
    for _ in 0..10 { famine.watch_second(edit valley) }
  }

  expect plain_total(valley) == 600_000
}

test "left alone for eight hours, the page's valley still feeds its herds" {
  set_time_limit(20m)
  var valley = Valley.opening(92), famine = Famine {}
  for _ in 0..7 * hour { famine.watch_second(edit valley) }
  famine.in_all.fill(0)
  for _ in 0..hour { famine.watch_second(edit valley) }
  expect famine.in_all.all(seconds => seconds < hour / 10)
  expect plain_total(valley) == 600_000

  // By now some paths have faded to the smallest floats that there are.
  text = Snapshot { number: 92, is_paused: false, between_ticks: 0.0, valley }.text()
  expect Snapshot.read(text) is some(back) and are_alike(back.valley, valley)
  expect text.size < snapshot.most_bytes / 4
}

fn somewhere_on_floor(edit rng: Rng) -> Vec2 {
  loop {
    at = vec2(F32(rng.float()) * F32(grid.columns), F32(rng.float()) * F32(grid.rows))
    if terrain.past_edge(at) < 0 { return at }
  }
}

test "herds that are led all over the floor after a win are still fed in the eighth hour" {
  set_time_limit(40m)
  seed = each(1, 2, 3)
  var valley = Valley.new(seed), whim = random.new(seed), famine = Famine {}
  while not valley.chain.has_reached_ice() {
    expect valley.seconds() < 3600
    coax(edit valley)
    for _ in 0..10 { famine.watch_second(edit valley) }
  }

  for _ in 0..8 * hour / 5 {
    for id in 0..herd_count {
      if valley.herds[id].plan == :resting { valley.lead(id, somewhere_on_floor(edit whim)) }
    }

    for _ in 0..5 { famine.watch_second(edit valley) }
  }

  expect plain_total(valley) == 600_000
}
