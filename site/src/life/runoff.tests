test "a plot that's out of reach loses a hundredth of its soil in ten seconds, rounded up" {
  (wall, tarn, ice, last_rows) =
    (Spot { x: 5, y: 40 }, Spot { x: 64, y: 23 }, Spot { x: 50, y: 12 }, Spot { x: 33, y: 98 })
  spot = each(wall, tarn, ice, last_rows)
  var rng = random.new(1)
  var ground =
    Pasture.new(List.filled_by(plot_count, index => u8(if index == spot.index() { 1 } else { 0 })))

  // The whole supply starts there.
  for round, left in [594_000, 588_060, 582_179] {
    for second in 0..10 { wash(edit ground, 16, round * 10 + second, edit rng) }
    expect ground.ledger.at(spot).soil == left
  }
}
