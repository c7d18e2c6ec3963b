// The whole world, which moves on a tick at a time. It knows nothing of the page or the GPU.
import random { Rng }
import ../rules/grid { Spot }
import ../rules/pasture { Pasture }
import ./terrain

pub const ticks_per_second = 10

// The glacier's snout draws back from one row to the other over this many seconds.
const first_ice_row: F32 = 16
const last_ice_row: F32 = 9
const retreat_seconds: F32 = 1500

pub type Valley { pub readonly pasture: Pasture, pub readonly ticks: Int = 0, rng: Rng }

pub fn Valley.new(seed: Int) -> Valley {
  var rng = random.new(seed)
  var ground =
    Pasture.new(List.filled_by(grid.plot_count, index => terrain.richness(Spot.from_index(index))))

  // The meadow is fully grown before anything else happens.
  for _ in 0..50 { ground.pass_second(edit rng) }

  Valley { pasture: ground, rng }
}

pub fn Valley.seconds(self) -> F32 { F32(@ticks) / F32(ticks_per_second) }

pub fn Valley.ice_row(self) -> F32 {
  first_ice_row + (last_ice_row - first_ice_row) * min(@seconds() / retreat_seconds, 1)
}

pub fn Valley.tick(edit self) {
  @ticks += 1
  if @ticks % ticks_per_second == 0 { @pasture.pass_second(edit @rng) }
}
