import shading { vec2 }
import ../life/samples { run }

fn have_smells_met(world: Valley) -> Bool {
  fresh = world.pasture.piles.all.filter(pile => pile.smell > 50)
  fresh.any(one => fresh.any(other => other != one and other.spot.is_within(15, one.spot)))
}

// The map adds the smells up by itself, so it could disagree with what the llamas go by.
test "the picture is given each plot's own plants, and the smell that a llama would find there" {
  var world = Valley.new(1)
  world.toggle_lick(vec2(36, 60))
  run(edit world, 200)
  while not have_smells_met(world) { run(edit world, 10) }
  (covers, ground) = (survey(world), world.pasture)
  var has_overlap = false
  for index, cover in covers {
    spot = Spot.from_index(index)
    expect cover.smell == F32(ground.piles.smell_at(spot))
    expect (cover.plants * 100).round() == F32(ground.ledger.at(spot).plants)
    if ground.piles.all.count(pile => pile.smell_at(spot) > 0) > 1 { has_overlap = true }
  }

  expect covers.size == grid.plot_count and has_overlap
}
