const adas_shirt = Garment { owner: :ada, kind: :shirt }

test "turns go clockwise for twelve rounds" {
  var courtyard = Courtyard.new()
  for round in 1..=12 {
    for neighbor in Neighbor.all {
      expect not courtyard.is_over()
      expect courtyard.round() == round and courtyard.mover() == neighbor
      courtyard.perform(:hauled(1))
    }
  }

  expect courtyard.is_over()
}

test "a garment leaves the basket, takes up a peg, and comes down when it's searched" {
  var courtyard = Courtyard.new()
  expect courtyard.garment_to_search() fails :nothing_to_search
  expect courtyard.garment_to_peg() == adas_shirt

  courtyard.perform(:pegged(adas_shirt))
  expect courtyard.basket(:ada) == [:sock, :apron, :scarf, :vest, :mitten]

  courtyard.perform(:hauled(-1))
  courtyard.perform(:hauled(-2))
  expect courtyard.garment_to_peg() fails :peg_taken
  expect courtyard.garment_to_search() == adas_shirt

  courtyard.perform(:searched(adas_shirt))
  expect courtyard.line.find(adas_shirt) is none
}

test "the list of hauls has just the legal ones" {
  distance = each(-12..=12)
  expect hauls.any(haul => haul == distance) == (Haul.of(distance) is not none)
}
