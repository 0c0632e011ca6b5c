import ./cards { all_cards, card_of }
import ./helpers { build, legal_plays }

// Millbrook is 12 wide, with banks at heights 3 and 5, and limits of 20.
fn game_with(yours: List<Card>, theirs: List<Card>) -> Game {
  var game = Game(:millbrook, 1)
  game.you.hand = yours
  game.partner.hand = theirs
  game
}

test "builders take turns with their own cards, and draw after each play" {
  var game = game_with([card_of(3, 0)], [card_of(4, 1)])
  expect not game.play(:partner, build(card_of(4, 1)))
  expect not game.play(:you, build(card_of(4, 1)))
  expect game.play(:you, build(card_of(3, 0)))
  expect game.to_play() == :partner and game.cards_in_deck() == 11 and game.cards_held(:you) == 1
  expect game.join() == Join { gap: 9, step: 2 }
}

test "closing the gap ends the game" {
  var game = game_with([card_of(3, 0), card_of(4, 1)], [card_of(3, 1), card_of(2, -2)])
  expect game.play(:you, build(card_of(3, 0))) and game.play(:partner, build(card_of(3, 1)))
  expect game.play(:you, build(card_of(4, 1))) and game.ending() is none
  expect game.play(:partner, build(card_of(2, -2)))
  expect game.ending() == :graded(Join { gap: 0, step: 0 }) and game.to_play() is none
}

test "a girder that closes the gap but tips the tower still loses" {
  var game = game_with([card_of(3, 0), card_of(4, 1)], [card_of(3, -2), card_of(2, 1)])
  expect game.play(:you, build(card_of(3, 0))) and game.play(:partner, build(card_of(3, -2)))
  expect game.play(:you, build(card_of(4, 1))) and game.play(:partner, build(card_of(2, 1)))
  expect game.join() == Join { gap: 0, step: 0 } and game.ending() == :tipped(:partner)
}

test "a girder has to fit the gap, and stay between heights 1 and 9" {
  (low, high) = (Tip { reach: 0, height: 2, load: 0 }, Tip { reach: 0, height: 8, load: 0 })
  expect misfit(card_of(3, -1), low, 3) is none and misfit(card_of(3, 1), high, 3) is none
  expect misfit(card_of(3, 0), low, 2) == :too_long
  expect misfit(card_of(3, -2), low, 3) == :too_low
  expect misfit(card_of(3, 2), high, 3) == :too_high
}

fn cards_in(game: Game) -> List<Card> {
  played = (game.you.half.pieces + game.partner.half.pieces).map(piece => piece.play.card)
  cards = played + game.you.hand + game.partner.hand + game.deck
  cards.sorted_by(card => (card.length, card.rise))
}

test "a game keeps all twenty cards, and ends in time" (crossing: Crossing, deal_number: Int) {
  var game = Game(crossing, deal_number)
  while game.to_play() is some(side) {
    seat = game.seat(side)
    plays = legal_plays(seat)
    steadiest = plays.min_by(play => seat.own.tip.after(play).load.abs()) else panic("no play")
    expect game.play(side, steadiest)
    expect cards_in(game) == all_cards()
  }

  expect game.turns_taken() <= 14
  if game.ending() is some(:graded(join)) and join.gap > 0 { expect game.turns_taken() == 14 }
}
