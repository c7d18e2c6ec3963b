// The chain of gardens that leads up from the old meadow, and how far it has got toward the ice.
import math { tau }
import shading { Vec2, direction, vec2 }
import ../rules/grid { Spot }
import ../rules/nutrients { Ledger }
import ../rules/pasture { Pasture }
import ../rules/piles { smell_per_visit }
import ./terrain { is_on_meadow }

// A garden is linked to another, to the meadow or to the ice across at most this many paces of
// gravel. A gap that's too wide is closed by feeding the gardens, or by starting one between them.
pub const widest_gap = 9

// `radius` is the paces from its pile to the edge of its green.
pub data Garden { at: Vec2, radius: F32 }

// `rings` counts the gardens that were made on bare gravel, linked or not. `path` leads from the
// meadow to the linked garden that's nearest the ice, and is empty if there's none. `cut_off` has
// the gardens that no path reaches.
pub data Chain {
  rings: Int = 0,
  path: List<Garden> = [],
  cut_off: List<Garden> = [],
  paces_to_ice: Int? = none,
}

pub fn Chain.has_reached_ice(self) -> Bool { @paces_to_ice is some(paces) and paces <= widest_gap }

// The path starts by the meadow, and each of its gardens is linked to the next.
pub spec fn is_unbroken(path: [Garden]) -> Bool {
  path.size > 0
    and path[0].is_by_meadow()
    and every k in 1..path.size { path[k - 1].is_linked_to(path[k]) }
}

pub fn Chain.of(ground: Pasture, ice_row: F32) -> Chain {
  claim result.path.is_empty() or is_unbroken(result.path)
  claim result.has_reached_ice()
    == (result.path.last() is some(top) and top.paces_to_ice(ice_row) <= 9)

  // A garden counts for as long as it's green, whatever has become of its pile's smell and scents.
  claim any Chain.through(gardens, _) returned found {
    identical(result, found) and every pile in ground.piles.all {
      if garden_around(terrain.center_of(pile.spot), ground.ledger) is some(garden) {
        is_among([garden], gardens)
      }
    }
  }

  Chain.through(gardens_in(ground), ice_row)
}

// Whether this is what `Chain.of` gave as this second began. Since then no plot can have taken
// root, but llamas may have started piles, whose smell is still fresh.
pub fn Chain.was_found_in(self, ground: Pasture, ice_row: F32) -> Bool {
  var gardens = gardens_in(ground)
  for pile in reverse ground.piles.all {
    if self == Chain.through(gardens, ice_row) { return true }
    if pile.smell < smell_per_visit { return false }
    gardens.retain(garden => garden.at != terrain.center_of(pile.spot))
  }

  self == Chain {}
}

fn gardens_in(ground: Pasture) -> List<Garden> {
  ground.piles.all.filter_map(pile => garden_around(terrain.center_of(pile.spot), ground.ledger))
}

// No gap is closed by a garden that isn't there.
spec fn is_among(path: [Garden], gardens: [Garden]) -> Bool {
  every link in path {
    any garden in gardens { identical(link, garden) }
  }
}

fn Chain.through(gardens: [Garden], ice_row: F32) -> Chain {
  claim is_among(result.path, gardens)
  claim result.rings == gardens.count(garden => not is_on_meadow(garden.at))

  rings = gardens.count(garden => not is_on_meadow(garden.at))
  paths = paths_from_meadow(gardens)
  cut_off = gardens.filter(garden => not paths.any(links => links.last() == garden))
  path = paths.min_by(links => links[links.size - 1].paces_to_ice(ice_row))
    else return Chain { rings, cut_off }
  Chain { rings, path, cut_off, paces_to_ice: path[path.size - 1].paces_to_ice(ice_row) }
}

fn circle(center: Vec2, radius: F32) -> List<Vec2> {
  List.filled_by(16, k => center + direction(F32(k) * tau / 16) * radius)
}

// A garden reaches as far out as most of the ground has taken root.
fn garden_around(pile: Vec2, ledger: Ledger) -> Garden? {
  var garden: Garden? = none
  for paces in 4..=10 {
    rooted = circle(pile, F32(paces))
      .count(at => ledger.at(terrain.spot_under(at)).plants >= nutrients.roots)
    if rooted < 11 { break }
    garden = Garden { at: pile, radius: F32(paces) }
  }

  garden
}

// The shortest path to each garden that can be reached, found breadth first.
fn paths_from_meadow(gardens: [Garden]) -> List<List<Garden>> {
  claim every path in result { is_unbroken(path) }
  claim every path in result { is_among(path, gardens) }

  var paths = List<List<Garden>>(), unreached = List<Garden>(), done = 0
  for garden in gardens {
    if garden.is_by_meadow() { paths.push([garden]) } else { unreached.push(garden) }
  }

  while done < paths.size {
    invariant is_among(unreached, gardens) and every found in paths { is_among(found, gardens) }

    path = copy paths[done]
    end = path[path.size - 1]
    for garden in unreached {
      if end.is_linked_to(garden) { paths.push(path + [garden]) }
    }

    unreached.retain(garden => not end.is_linked_to(garden))
    done += 1
  }

  paths
}

// The middle of each plot of the meadow that has gravel beside it.
const meadow_edge = find_meadow_edge()

fn find_meadow_edge() -> List<Vec2> {
  sides = [vec2(-1, 0), vec2(1, 0), vec2(0, -1), vec2(0, 1)]
  List
    .filled_by(grid.plot_count, index => terrain.center_of(Spot.from_index(index)))
    .filter(at => is_on_meadow(at) and not sides.all(side => is_on_meadow(at + side)))
}

// The gap ends at a plot's side, which is half a pace short of its middle.
fn Garden.is_by_meadow(self) -> Bool {
  is_on_meadow(@at)
    or meadow_edge.any(
      plot => ((plot - @at).abs() - 0.5).max(Vec2.zero()).length() <= @radius + F32(widest_gap)
    )
}

fn Garden.is_linked_to(self, other: Garden) -> Bool {
  claim if result { (@at - other.at).length() - @radius - other.radius <= 9 }

  (@at - other.at).length() - @radius - other.radius <= F32(widest_gap)
}

// The snout is rounded, so the nearest ice needn't be straight up the valley.
fn Garden.paces_to_ice(self, ice_row: F32) -> Int {
  distances = List.filled_by(grid.columns, column => {
    x = F32(column) + 0.5
    (vec2(x, terrain.ice_front(x, ice_row)) - @at).length()
  })

  nearest = distances.min() else panic("the valley has columns")
  (nearest - @radius).ceil().to_int_clamped(0, grid.rows)
}
