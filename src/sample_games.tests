// Games for the tests of several modules.
import ./game { Action, Game }
import ./neighbors { possible_sweethearts }

// In the default deal, Ada loves Bruno, who loves Cleo, who loves Dov, who loves Ada.
pub fn game_after(actions: [Action], deal: Int = 1) -> Game {
  var game = Game.new(possible_sweethearts()[deal])
  for action in actions { game.play(action) }
  game
}
