import ./cards { Card, card_of }
import ./helpers { after_a_round, build, hang, played_out, stand_in, to_a_gap_of_one, written }
import ./partner { choose }

test "the partner plays once, and only after you" {
  var progress = Progress {}
  progress.add_partners_play()
  expect progress.plays.is_empty()
  progress = after_a_round(progress, stand_in(progress.game()))
  progress.add_partners_play()
  expect progress.plays.size == 2
}

test "stars are kept for the crossing that earned them" {
  var progress = played_out(Progress {})
  progress.start(:heron, 2)
  expect progress.game().turns_taken() == 0
  expect (progress.stars_at(:millbrook), progress.stars_at(:heron)) == (3, 0)
}

test "a saved play that breaks the rules is dropped, and the game goes on" {
  forged = build(Card { length: 4, weight: 1, rise: 0 })
  var progress = Progress { plays: [forged] }
  expect progress.game().turns_taken() == 0
  progress = after_a_round(progress, stand_in(progress.game()))
  expect progress.game().turns_taken() == 2 and not progress.plays.has(forged)
}

test "a game that's saved and read back after each play is the game that was played" {
  crossing = Crossing.all[each(0..Crossing.all.size)]
  deal_number: DealNumber = each(1, 2, 9999)
  var progress = Progress { crossing, deal_number }, game = Game(crossing, deal_number)
  while game.to_play() is some(side) {
    play = choose(game.seat(side)) else panic("a hand ran out")
    expect game.play(side, play)
    if side == :you { progress.add_your_play(play) } else { progress.add_partners_play() }
    progress = json.decode<Progress>(json.encode(progress))
    expect progress.game() == game
  }
}

test "a save keeps each flag, and one from before flags could be chosen follows the cards" {
  var progress = written(:millbrook, 1, to_a_gap_of_one)
  progress.add_your_play(hang(card_of(3, -1), :fly(9)))
  game = json.decode<Progress>(json.encode(progress)).game()
  expect game.half(:you).pieces.map(piece => piece.flag) == [5, 6, 3, 7, 9]
  expect game.half(:partner).pieces.map(piece => piece.flag) == [5, 6, 6, 6]
}

test "plays that are saved after the end of a game are ignored" {
  var progress = played_out(written(:frost, 21))
  finished = progress.game()
  progress.plays.push(hang(finished.seat(:you).hand[0]))
  expect finished.turns_taken() == 14 and progress.game() == finished
}
