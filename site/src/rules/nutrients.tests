const here = Spot { x: 3, y: 0 }
const there = Spot { x: 9, y: 5 }

// All of the supply is in the soil of one plot.
fn one_rich_plot() -> Ledger {
  Ledger.new(List.filled_by(plot_count, index => if index == here.index() { u8(1) } else { 0 }))
}

test "the supply is shared out by richness, with nothing lost to rounding" {
  ledger = Ledger.new(List.filled_by(plot_count, index => u8(index % 7)))
  expect ledger.totals() == Totals { soil: supply, plants: 0, animals: 0, dung: 0 }
  expect ledger.plots[0].soil == 0 and ledger.plots[6].soil > ledger.plots[1].soil * 5
}

test "nutrients go from soil to plant to llama to dung, and to soil somewhere else" {
  var ledger = one_rich_plot()
  llama = ledger.add_animal()
  ledger.grow(here, 255)
  expect ledger.eat(llama, here, 60) == 60
  ledger.digest(llama, 45)
  ledger.drop_dung(llama, there)
  ledger.rot(there, there, 30)
  ledger.grow(there, 255)

  expect ledger.at(there) == Plot { soil: 15, plants: 15, dung: 15 }
  expect ledger.totals() == Totals { soil: supply - 85, plants: 55, animals: 15, dung: 15 }
}

test "a llama leaves the roots" {
  var ledger = one_rich_plot()
  llama = ledger.add_animal()
  ledger.grow(here, 255)
  expect ledger.eat(llama, here, 255) == 82
  expect ledger.eat(llama, here, 255) == 0
}

test "nothing grows on bare gravel" {
  var ledger = one_rich_plot()
  ledger.grow(there, 255)
  expect ledger.at(there) == Plot {}
}
