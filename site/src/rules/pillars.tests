import ./carving
import ./sketches { cell, line, ring, shaft }

// A chamber whose walls are 112 from its middle, with a doorway to the east and a shaft.
fn hall() -> Layer {
  Layer(0, carving.cuts([ring(0, 300, 300, 100), line(0, [(300, 300), (600, 300)])]), [
    shaft(300, 230, 0, 1),
  ])
}

test "each obstacle is named" {
  layer = hall()
  at = [(300, 300), (385, 300), (200, 300), (500, 300), (700, 700), (300, 250), (310, 350)]
  found = at.map(((x, y)) => obstacle(layer, [cell(300, 360)], cell(x, y)))
  expect found == [none, :doorway, :wall, :no_chamber, :no_chamber, :shaft, :pillar]
}

test "the earlier of two wishes for one spot is granted" {
  wishes = [cell(300, 300), cell(310, 300), cell(300, 300), cell(385, 300), cell(250, 300)]
  expect raise(hall(), wishes) == [cell(300, 300), cell(250, 300)]
}
