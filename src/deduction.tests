import ./evidence { evidence_for }
import ./game { Action }
import ./sample_games { game_after, game_after_attempts }

const adas_shirt = Garment { owner: :ada, kind: :shirt }

fn suspicions_of(observer: Neighbor, actions: [Action]) -> Suspicions {
  Suspicions.new(evidence_for(observer, game_after(actions)))
}

fn is_about(chance: F64, expected: F64) -> Bool { (chance - expected).abs() < 1e-9 }

test "at first, the three other windows are equally likely" {
  suspicions = suspicions_of(:dov, [])
  expect suspicions.chance_of_love(:ada, :ada) == 0.0
  expect is_about(suspicions.chance_of_love(:ada, each(Neighbor.bruno, :cleo, :dov)), 1.0 / 3.0)
}

test "a tie goes to the first of Ada, Bruno, Cleo and Dov, and not to the next window" {
  suspicions = suspicions_of(each(Neighbor.all), [])
  expect Neighbor.all.map(admirer => suspicions.likeliest_sweetheart(admirer))
    == [:bruno, :ada, :ada, :ada]
}

test "hauling your own garment to a window points to that window" {
  suspicions = suspicions_of(:cleo, [:peg_note, :haul(1), :haul(1), :haul(-1), :haul(2)])
  expect suspicions.likeliest_sweetheart(:ada) == :bruno
}

test "a decoy points to the wrong window" {
  suspicions = suspicions_of(:cleo, [:peg_decoy, :haul(1), :haul(-1), :haul(-1), :haul(-2)])
  expect suspicions.likeliest_sweetheart(:ada) == :dov
}

test "an intercepted note convinces the searcher, and nobody else" {
  actions: List<Action> = [:peg_note, :haul(-1), :haul(-2), :search]
  expect is_about(suspicions_of(:dov, actions).chance_of_love(:ada, :bruno), 1.0)
  expect suspicions_of(:dov, actions).chance_of_love(:cleo, :bruno) == 0.0
  expect is_about(suspicions_of(:cleo, actions).chance_of_love(:ada, :bruno), 1.0 / 3.0)
}

test "a garment that has stopped at a window no longer holds a note for it" {
  suspicions = suspicions_of(:dov, [:peg_note, :haul(3)])
  expect suspicions.chance_of_note_in(adas_shirt, :bruno) == 0.0
  expect is_about(suspicions.chance_of_note_in(adas_shirt, :cleo), 0.2)
}

test "however oddly people play, the truth is never ruled out" (
  actions: List<Action>,
  observer: Neighbor,
) {
  game = game_after_attempts(actions)
  suspicions = Suspicions.new(evidence_for(observer, game))
  for admirer in Neighbor.all {
    expect suspicions.chance_of_love(admirer, game.sweethearts.of(admirer)) > 0.0
    expect is_about(Neighbor.all.sum(other => suspicions.chance_of_love(admirer, other)), 1.0)
  }
}
