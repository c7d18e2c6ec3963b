import shading { vec2 }

// Gardens of one size in a line, below ice whose tip is in row 16.
fn up_the_middle(rows: [Int], radius: F32 = 5) -> Chain {
  Chain.through(rows.map(y => Garden { at: vec2(57, F32(y)), radius }), 16)
}

test "with no gardens there's no chain" { expect up_the_middle([]) == Chain {} }

test "the chain follows links from the meadow, in whatever order the gardens were made" {
  chain = up_the_middle([42, 80, 61, 97])
  expect chain.path.map(garden => garden.at.y) == [80, 61, 42]
  expect chain.rings == 3 and chain.paces_to_ice == 21 and not chain.has_reached_ice()
}

test "a garden by the ice doesn't count until every gap below it is closed" {
  expect up_the_middle([80, 61, 24]).paces_to_ice == 40
  expect up_the_middle([80, 61, 24]).cut_off.map(garden => garden.at.y) == [24]
  expect up_the_middle([61, 42, 24]).paces_to_ice is none
  expect up_the_middle([80, 61, 42, 24]).has_reached_ice()
}

test "gardens that are too far apart are linked once they've grown" {
  expect up_the_middle([80, 60]).path.size == 1
  expect up_the_middle([80, 60], radius: 6).path.size == 2
}
