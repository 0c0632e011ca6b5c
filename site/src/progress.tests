import ./cards { Card, card_of }
import ./helpers { to_a_gap_of_one, written }
import ./partner { choose }

fn play_a_round(edit progress: Progress) {
  progress.add_your_play(choose(progress.game().seat(:you)) else panic("your hand is empty"))
  progress.add_partners_play()
}

test "the partner plays once, and only after you" {
  var progress = Progress {}
  progress.add_partners_play()
  expect progress.plays.is_empty()
  play_a_round(edit progress)
  progress.add_partners_play()
  expect progress.plays.size == 2
}

test "stars are kept for the crossing that earned them" {
  var progress = Progress {}
  while progress.game().ending() is none { play_a_round(edit progress) }

  progress.start(:heron, 2)
  expect progress.game().turns_taken() == 0
  expect (progress.stars_at(:millbrook), progress.stars_at(:heron)) == (3, 0)
}

test "a saved play that breaks the rules is dropped, and the game goes on" {
  forged = Play { card: Card { length: 4, weight: 1, rise: 0 }, use: :build }
  var progress = Progress { plays: [forged] }
  expect progress.game().turns_taken() == 0
  play_a_round(edit progress)
  expect progress.game().turns_taken() == 2 and not progress.plays.has(forged)
}

test "a game that's saved and read back after each play is the game that was played" {
  crossing = Crossing.all[each(0..Crossing.all.size)]
  deal_number: DealNumber = each(1, 2, 9999)
  var progress = Progress { crossing, deal_number }, game = Game(crossing, deal_number)
  while game.to_play() is some(side) {
    play = choose(game.seat(side)) else panic("a hand ran out")
    expect game.play(side, play)
    if side == :you { progress.add_your_play(play) } else { progress.add_partners_play() }
    progress = json.decode<Progress>(json.encode(progress))
    expect progress.game() == game
  }
}

test "a save keeps each flag, and one from before flags could be chosen follows the cards" {
  var progress = written(:millbrook, 1, to_a_gap_of_one)
  progress.add_your_play(Play { card: card_of(3, -1), use: :hang, signal: :fly(9) })
  game = json.decode<Progress>(json.encode(progress)).game()
  expect game.half(:you).pieces.map(piece => piece.flag) == [5, 6, 3, 7, 9]
  expect game.half(:partner).pieces.map(piece => piece.flag) == [5, 6, 6, 6]
}

test "plays that are saved after the end of a game are ignored" {
  var progress = Progress { crossing: :frost, deal_number: 21 }
  while progress.game().ending() is none { play_a_round(edit progress) }

  finished = progress.game()
  progress.plays.push(Play { card: finished.seat(:you).hand[0], use: :hang })
  expect finished.turns_taken() == 14 and progress.game() == finished
}
