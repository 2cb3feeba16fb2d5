// The four neighbors, and who loves whom.

// In the order of their turns, which is also the clockwise order of their windows.
pub table Neighbor | title: Str | pronoun: Str {
  ada              | "Ada"      | "her"
  bruno            | "Bruno"    | "his"
  cleo             | "Cleo"     | "her"
  dov              | "Dov"      | "his"
}

// The other three, always in the order Ada, Bruno, Cleo, Dov. The computers break ties by this
// order, so using `rivals_clockwise` in its place changes their guesses and moves.
pub fn Neighbor.rivals(self) -> List<Neighbor> { Neighbor.all.filter(other => other != self) }

// All four, starting with this one. Every list that a person reads is in this order.
pub fn Neighbor.clockwise(self) -> List<Neighbor> {
  Neighbor.all[Int(self)..] + Neighbor.all[..Int(self)]
}

// The other three, starting with the next to move after this one.
pub fn Neighbor.rivals_clockwise(self) -> List<Neighbor> {
  claim result.size == 3
  claim every other: Neighbor { result.has(other) == (other != self) }

  @clockwise()[1..]
}

pub type Sweethearts { beloved: [Neighbor; 4] }
  // Nobody is their own sweetheart, and no two neighbors have the same one.
  claim every one: Neighbor { @beloved[Int(one)] != one }
  claim every one: Neighbor {
    every other: Neighbor { one == other or @beloved[Int(one)] != @beloved[Int(other)] }
  }

pub fn Sweethearts.of(self, admirer: Neighbor) -> Neighbor { @beloved[Int(admirer)] }

// The same rules, as the rest of the program sees them.
pub proof fn sweethearts_all_differ(deal: Sweethearts, one: Neighbor, other: Neighbor) {
  claim deal.of(one) != one
  claim one == other or deal.of(one) != deal.of(other)
}

// Every way that the sweethearts can be dealt.
pub fn possible_sweethearts() -> List<Sweethearts> {
  claim every deal: Sweethearts { result.count(listed => listed == deal) == 1 }

  [
    Sweethearts { beloved: [:bruno, :ada, :dov, :cleo] },
    Sweethearts { beloved: [:bruno, :cleo, :dov, :ada] },
    Sweethearts { beloved: [:bruno, :dov, :ada, :cleo] },
    Sweethearts { beloved: [:cleo, :ada, :dov, :bruno] },
    Sweethearts { beloved: [:cleo, :dov, :ada, :bruno] },
    Sweethearts { beloved: [:cleo, :dov, :bruno, :ada] },
    Sweethearts { beloved: [:dov, :ada, :bruno, :cleo] },
    Sweethearts { beloved: [:dov, :cleo, :ada, :bruno] },
    Sweethearts { beloved: [:dov, :cleo, :bruno, :ada] },
  ]
}

test "each of the nine deals is listed once" {
  deals = possible_sweethearts()
  expect deals.size == 9
  for deal in deals { expect deals.count(other => other == deal) == 1 }
}

test "a reader's lists start with the reader and go clockwise" {
  expect Neighbor.ada.clockwise() == [:ada, :bruno, :cleo, :dov]
  expect Neighbor.cleo.clockwise() == [:cleo, :dov, :ada, :bruno]
  expect Neighbor.dov.rivals_clockwise() == [:ada, :bruno, :cleo]
}

expect Neighbor.cleo.rivals() == [:ada, :bruno, :dov]
