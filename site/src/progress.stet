// What's kept between visits. A game is kept as its deal and its plays, and is rebuilt by the
// rules, so no saved text can make a game that couldn't have been played.
import json { Json }
import ./crossings { Crossing }
import ./game { Game }
import ./half { Play }
import ./partner { take_partners_turn }

pub const deal_count = 9999

pub type DealNumber = Int where 1 <= it <= deal_count, "Choose a deal from 1 to 9999."

pub data Progress {
  crossing: Crossing = :millbrook,
  deal_number: DealNumber = 1,
  plays: List<Play> = [],
  best_stars: Map<Crossing, Int> = Map(),
}

pub Progress is Json

// If a saved play breaks the rules, the game goes on from just before it.
pub fn Progress.game(self) -> Game {
  var game = Game(@crossing, @deal_number)
  for play in @plays {
    side = game.to_play() else break
    if not game.play(side, play) { break }
  }

  game
}

pub fn Progress.stars_at(self, crossing: Crossing) -> Int { @best_stars.get(crossing) else 0 }

pub fn Progress.start(edit self, crossing: Crossing, deal_number: DealNumber) {
  (@crossing, @deal_number) = (crossing, deal_number)
  @plays.clear()
}

// This does nothing if you can't make the play now.
pub fn Progress.add_your_play(edit self, play: Play) {
  var game = @game()
  if game.play(:you, play) { @record(play, game) }
}

// This does nothing unless it's the partner's turn.
pub fn Progress.add_partners_play(edit self) {
  var game = @game()
  if take_partners_turn(edit game) is some(play) { @record(play, game) }
}

fn Progress.record(edit self, play: Play, game_after: Game) {
  claim every crossing: Crossing { @stars_at(crossing) >= old @stars_at(crossing) }

  @plays.truncate(game_after.turns_taken() - 1)
  @plays.push(play)
  if game_after.ending() is some(ending) {
    @best_stars[@crossing] = max(@stars_at(@crossing), ending.stars())
  }
}
