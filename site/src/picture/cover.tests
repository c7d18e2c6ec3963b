import shading { vec2 }
import ../life/valley

// The map adds the smells up by itself, so it could disagree with what the llamas go by.
test "the picture is given each plot's own plants, and the smell that a llama would find there" {
  var world = Valley.new(1)
  world.toggle_lick(vec2(36, 60))
  valley.run(edit world, 200)
  (covers, ground) = (survey(world), world.pasture)
  var has_overlap = false
  for index, cover in covers {
    spot = Spot.from_index(index)
    expect cover.smell == F32(ground.piles.smell_at(spot))
    expect (cover.plants * 100).round() == F32(ground.ledger.at(spot).plants)
    if ground.piles.all.count(pile => pile.smell_at(spot) > 0) > 1 { has_overlap = true }
  }

  expect covers.size == grid.plot_count and has_overlap
}
