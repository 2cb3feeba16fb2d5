// The points at the end of a game.
import ./game { Game }
import ./neighbors { Neighbor }

pub const points_for_note = 3
pub const points_for_naming = 2

// The sweetheart that each neighbor has named for each rival.
pub type Guesses { named: Map<(Neighbor, Neighbor), Neighbor> }

pub fn Guesses.new() -> Guesses {
  claim every guesser: Neighbor {
    every rival: Neighbor { result.get(guesser, rival) is none }
  }

  Guesses { named: Map() }
}

pub fn Guesses.record(edit self, guesser: Neighbor, rival: Neighbor, sweetheart: Neighbor) {
  claim every one: Neighbor {
    every other: Neighbor {
      is_this_guess = one == guesser and other == rival
      @get(one, other) == if is_this_guess { sweetheart } else { (old self).get(one, other) }
    }
  }

  @named[(guesser, rival)] = sweetheart
}

pub fn Guesses.get(self, guesser: Neighbor, rival: Neighbor) -> Neighbor? {
  @named.get((guesser, rival))
}

pub data Score { delivered: Int, named: Int, points: Int }

pub fn score(player: Neighbor, game: Game, guesses: Guesses) -> Score {
  // Every note of the player's that arrived counts, as does every rival that they named rightly.
  claim result.delivered
    == game.notes.count(note => note.garment.owner == player and note.fate is :delivered(_))
  claim result.named == Neighbor.all.count(other => {
    other != player and guesses.get(player, other) == game.sweethearts.of(other)
  })

  claim result.points == 3 * result.delivered + 2 * result.named

  delivered = game.delivered_count(player)
  named = player.rivals().count(rival => guesses.get(player, rival) == game.sweethearts.of(rival))
  Score { delivered, named, points: delivered * points_for_note + named * points_for_naming }
}

// Those with the most points. A tie is shared.
pub fn winners(game: Game, guesses: Guesses) -> List<Neighbor> {
  claim every player: Neighbor {
    result.has(player) == Neighbor.all.all(other => {
      score(other, game, guesses).points <= score(player, game, guesses).points
    })
  }

  points = Neighbor.all.map(player => score(player, game, guesses).points)
  Neighbor.all.filter(player => points.max() == points[Int(player)])
}
