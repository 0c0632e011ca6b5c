// What's kept between visits. A game is kept as its deal and its plays, and is rebuilt by the
// rules, so no saved text can make an illegal play. Nothing checks that the partner's plays are the
// ones that it would choose.
import json { Json }
import ./crossings { Crossing }
import ./game { Game }
import ./half { Play }
import ./partner { partners_play, take_partners_turn }

pub const deal_count = 9999

pub type DealNumber = Int where 1 <= it <= deal_count, "Choose a deal from 1 to 9999."

pub data Progress {
  crossing: Crossing = :millbrook,
  deal_number: DealNumber = 1,
  plays: List<Play> = [],
  best_stars: Map<Crossing, Int> = Map(),
}

pub Progress is Json

// The game that these plays lead to, or none if one of them breaks the rules.
spec fn replayed(dealt: Game, plays: [Play]) -> Game? {
  last = plays.last() else return dealt
  (try replayed(dealt, plays[..plays.size - 1])).after(last)
}

proof fn earlier_plays_are_legal(dealt: Game, plays: [Play], count: Int) {
  require 0 <= count <= plays.size and replayed(dealt, plays) is not none
  claim replayed(dealt, plays[..count]) is not none

  if count < plays.size {
    earlier_plays_are_legal(dealt, plays[..plays.size - 1], count)
  }
}

proof fn legal_plays_are_all_made(progress: Progress) {
  spec dealt = Game(progress.crossing, progress.deal_number)

  require replayed(dealt, progress.plays) is not none

  claim progress.game().turns_taken() == progress.plays.size

  spec made = progress.game().turns_taken()
  if made < progress.plays.size { earlier_plays_are_legal(dealt, progress.plays, made + 1) }
}

// If a saved play breaks the rules, the game goes on from just before it.
pub fn Progress.game(self) -> Game {
  spec dealt = Game(@crossing, @deal_number)
  claim result.crossing == @crossing and result.turns_taken() <= @plays.size
  claim replayed(dealt, @plays[..result.turns_taken()]) == result
  claim if @plays.get(result.turns_taken()) is some(next) { result.after(next) is none }

  var game = Game(@crossing, @deal_number)
  for turn, play in @plays {
    invariant game.turns_taken() == turn and replayed(dealt, @plays[..turn]) == game
    invariant game.crossing == @crossing

    game = game.after(play) else break
  }

  game
}

// The game as it stood when one of its plays was about to be made. Turns are counted from 0.
pub fn Progress.game_before(self, turn: Int) -> Game {
  proved require 0 <= turn < @game().turns_taken()
  claim result.turns_taken() == turn and result.after(@plays[turn]) is not none

  earlier = Progress { ..copy self, plays: copy @plays[..turn] }
  proof earlier_plays_are_legal(
    Game(@crossing, @deal_number),
    @plays[..@game().turns_taken()],
    turn + 1,
  )
  proof legal_plays_are_all_made(earlier)
  earlier.game()
}

pub fn Progress.stars_at(self, crossing: Crossing) -> Int { @best_stars.get(crossing) else 0 }

pub fn Progress.start(edit self, crossing: Crossing, deal_number: DealNumber) {
  claim @game() == Game(crossing, deal_number) and @deal_number == deal_number
  claim identical(@best_stars, old @best_stars)

  (@crossing, @deal_number) = (crossing, deal_number)
  @plays.clear()
}

// The saved game has moved on by just this play, and only a better result has changed the stars.
spec fn follows(now: Progress, was: Progress, play: Play) -> Bool {
  was.game().after(play) == now.game()
    and now.deal_number == was.deal_number
    and every crossing: Crossing {
      now.stars_at(crossing)
        == if crossing == was.crossing and now.game().ending() is some(ending) {
          max(was.stars_at(crossing), ending.stars())
        } else {
          was.stars_at(crossing)
        }
    }
}

// This does nothing if you can't make the play now.
pub fn Progress.add_your_play(edit self, play: Play) {
  spec before = old @game()
  spec is_allowed = before.to_play() == :you and before.seat(:you).allows(play)
  claim if is_allowed { follows(self, old self, play) } else { identical(self, old self) }
  claim never panics

  var game = @game()
  if game.play(:you, play) { @record(play, game) }
}

// This does nothing unless it's the partner's turn.
pub fn Progress.add_partners_play(edit self) {
  spec before = old @game()
  claim if before.to_play() == :partner {
    partners_play(before) is some(play) and follows(self, old self, play)
  } else {
    identical(self, old self)
  }

  // If the game that's rebuilt has Wren's tower fall, then it would have fallen whatever Wren did.
  claim if before.to_play() == :partner and @game().ending() == :tipped(:partner) {
    every play: Play {
      if before.after(play) is some(other) { other.ending() == :tipped(:partner) }
    }
  }

  // A panic or an endless search would leave Wren thinking for ever.
  claim never panics except ["deep recursion"]
  claim terminates

  var game = @game()
  if take_partners_turn(edit game) is some(play) { @record(play, game) }
}

fn Progress.record(edit self, play: Play, game_after: Game) {
  proved require @game().after(play) == game_after
  claim follows(self, old self, play)
  claim every crossing: Crossing { @stars_at(crossing) >= old @stars_at(crossing) }

  spec dealt = Game(@crossing, @deal_number)
  @plays.truncate(game_after.turns_taken() - 1)
  @plays.push(play)
  prove replayed(dealt, @plays) == game_after
  if game_after.ending() is some(ending) {
    @best_stars[@crossing] = max(@stars_at(@crossing), ending.stars())
  }

  proof legal_plays_are_all_made(self)
}
