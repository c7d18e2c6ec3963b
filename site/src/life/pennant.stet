// When a herd's pennant draws a llama to start its pile there.
import shading { Vec2 }
import ./herd { Herd }
import ./terrain

// A llama that's within this many paces of its herd's pennant takes a new pile there.
pub const pennant_pull: F32 = 8

// A pennant has to be this many true paces from any water to draw a pile.
const clear_of_water: F32 = 2.5

// Where the herd's pennant is, if it draws a llama that's standing here.
pub fn pennant_that_pulls(family: Herd, at: Vec2) -> Vec2? {
  pennant = try family.pennant()
  if (pennant - at).length() <= pennant_pull and not is_by_water(pennant) { pennant } else { none }
}

// Neither the tarn nor the stream fits inside so small a circle, or slips between the places that
// are tried on its rim. So the rim finds any water that's this near.
fn is_by_water(at: Vec2) -> Bool { terrain.is_water_on_circle(at, clear_of_water) }
