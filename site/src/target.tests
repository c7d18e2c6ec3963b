import ./life/samples { run }
import ./life/terrain
import ./picture/figures { Figure }

// The picture is sampled at this many points to each of its units.
const sharpness: F32 = 4

// Paints the llamas and licks from far to near, as the GPU does, and returns the one that shows at
// each point. A point on a blurred edge could be meant for either side, so it's left out.
fn paint(world: Valley, between_ticks: F32) -> Map<(Int, Int), Figure> {
  var shown = Map<(Int, Int), Figure>()
  time = world.seconds() + between_ticks / 10
  for figure in figures.far_to_near(world, between_ticks) {
    if figure.kind is not :llama(_, _) | :lick(_) { continue }
    quad = figure.quad()
    (corner, size) = (quad.center - quad.across - quad.down, (quad.across + quad.down) * 2)
    for y in samples(corner.y, size.y) {
      for x in samples(corner.x, size.x) {
        uv = (vec2(F32(x), F32(y)) / sharpness - corner) / size
        alpha = figure.unlit_color_at(uv, 0.05, time).a
        if alpha > 0.99 {
          shown[(x, y)] = figure
        } else if alpha > 0.01 {
          _ = shown.swap_remove((x, y))
        }
      }
    }
  }

  shown
}

fn samples(from: F32, size: F32) -> List<Int> {
  first = (from * sharpness).ceil().to_int() else panic("a figure is somewhere")
  last = ((from + size) * sharpness).floor().to_int() else panic("it has a size")
  List.filled_by(last - first + 1, k => first + k)
}

// Taps every point that shows a llama or a lick.
fn check_taps(world: Valley, between_ticks: F32) {
  shown = paint(world, between_ticks)
  expect shown.size > 1000
  for (x, y), figure in shown {
    target = Target.under(vec2(F32(x), F32(y)) / sharpness, world, between_ticks)
    if figure.kind is :lick(_) {
      :ground(at) = target else panic("a tap on a lick took a llama")
      var licks = world.licks
      _ = licks.pick_up(terrain.nearest_footing(at, world.ice_row()))
      expect licks.all == world.licks.all.filter(lick => lick.at != figure.at)
    } else {
      :llama(id) = target else panic("a tap on a llama went to the ground")
      expect world.llamas[id].pose_at(between_ticks).at() == figure.at
    }
  }
}

// The licks are by the ice, on the shore, side by side, and in the midst of a herd.
test "a tap on any part of a llama or a lick that shows is for that one" {
  set_time_limit(2m)
  var world = Valley.opening(92)
  for at in each([vec2(40, 0), vec2(64, 27)], [vec2(36, 62), vec2(37, 65)]) {
    world.toggle_lick(at)
  }

  world.toggle_lick(world.outlook(2).center)
  for round in 0..6 {
    check_taps(world, F32(round) / 6)
    run(edit world, 20)
  }
}

test "a tap just off a llama's back is for the llama, and one on open gravel is for the ground" {
  world = Valley.opening(92)
  highest = world.llamas.min_by(animal => animal.at.y) else panic("no llamas")
  above = perspective.to_picture(highest.at) - vec2(0, 3.2) * perspective.pace_at(highest.at.y)
  expect Target.under(above, world, 1) == :llama(highest.id)

  :ground(at) = Target.under(perspective.to_picture(vec2(36, 50)), world, 1) else panic("a llama")
  expect (at - vec2(36, 50)).length() < 0.01
}
