// What the llamas' comings and goings leave on the valley besides grass: paths, and in time trees.
// These are scenery, and have no nutrients of their own and no effect on the llamas.
import json { Json }
import math { pi }
import shading { Vec2, direction, random }
import ../rules/grid
import ../rules/nutrients
import ../rules/pasture { Pasture }
import ./terrain

const wear_per_step: F32 = 0.06
const wear_left_after_second: F32 = 0.998

// Trees stand at least this many paces apart, and take this many seconds to grow.
const tree_spacing: F32 = 8
const seconds_to_grow: F32 = 180

// `growth` goes from 0 to 1.
pub data Tree { at: Vec2, growth: F32 = 0 }

// `wear` goes from 0 to 1 for each plot.
pub type Traces { pub readonly wear: List<F32>, pub readonly trees: List<Tree> = [] }
pub Traces is Json

pub fn Traces.new() -> Traces { Traces { wear: List.filled(grid.plot_count, 0) } }

pub fn Traces.is_sound(self) -> Bool {
  for index, tree in @trees {
    if not (0 <= tree.growth <= 1 and suits_tree(tree.at, @trees[..index])) { return false }
  }

  @wear.size == grid.plot_count and @wear.all(worn => 0 <= worn <= 1)
}

pub fn Traces.tread(edit self, at: Vec2) {
  edit worn = @wear[terrain.spot_under(at).index()]
  worn += (1 - worn) * wear_per_step
}

// `second` says which second this is, and stands in for chance.
pub fn Traces.pass_second(edit self, ground: Pasture, second: Int) {
  for edit worn in @wear { worn *= wear_left_after_second }
  for edit tree in @trees { tree.growth = min(tree.growth + 1 / seconds_to_grow, 1) }

  // A seedling only gets started in a garden that the llamas have left. It's on the far side, where
  // it won't hide the ring.
  if second % 10 != 0 { return }
  for index, pile in ground.piles.all {
    if pile.smell > 0 { continue }
    seed = second * 1000 + index * 2
    offset = direction(random(seed) * -pi) * (4 + random(seed + 1) * 3)
    at = terrain.center_of(pile.spot) + offset
    if @can_sprout(at, ground) { @trees.push(Tree { at }) }
  }
}

fn Traces.can_sprout(self, at: Vec2, ground: Pasture) -> Bool {
  ground.ledger.at(terrain.spot_under(at)).plants > nutrients.roots * 2 and suits_tree(at, @trees)
}

fn suits_tree(at: Vec2, others: [Tree]) -> Bool {
  not terrain.is_on_meadow(at)
    and terrain.roughly_from_water(at) > 1
    and terrain.past_edge(at) < 0
    and at.y > 19
    and others.all(tree => (tree.at - at).length() >= tree_spacing)
}
