import ./cards { card_of }
import ./crossings { Crossing }
import ./game { Game }
import ./half { Half }
import ./helpers { to_a_gap_of_one, to_the_last_turn, ways_to_play_on, written }

fn sorted_heights(seat: Seat) -> List<Int> {
  reach = heights_within_reach(seat)
  List.filled_by(20, i => i - 5).filter(height => reach.has(height))
}

test "a height is out of reach if the girders would tip the tower, whatever is hung" {
  expect sorted_heights(Game(:millbrook, 1).your_seat()) == [1, 2, 3, 4, 5]
}

test "a height is within reach if its girder brings the load just to the limit" {
  expect sorted_heights(Game(:frost, 2).your_seat()) == [4, 5, 6, 7, 8]
}

test "only girders that fit the gap count" {
  expect sorted_heights(written(:millbrook, 1, to_a_gap_of_one).game().your_seat()) == [5, 6, 7]
}

test "on your last turn there's no time to hang a card before building" {
  expect sorted_heights(written(:frost, 21, to_the_last_turn).game().your_seat()) == [4]
}

test "a counterweight that would tip the tower backward is no help" {
  // The girder weighs 9 on the tower, and the counterweight takes off 16 or 6.
  (weight, heights): (Card, List<Int>) = each((card_of(4, 2), [5]), (card_of(3, -1), [4, 5, 6]))
  hand: List<Card> = [card_of(3, 1), weight]
  seat = Seat { hand, own: Half(5, 8), other: Half(5, 8), gap: 3, turns_left: 14 }
  expect sorted_heights(seat) == heights
}

// A plain model, from README.md. Four digits give each order of cards, and four bits their uses.
fn modeled_heights(seat: Seat, turns: Int) -> List<Int> {
  var heights: List<Int> = [seat.own.tip.height]
  for order in 0..256 {
    for uses in 0..16 {
      var reach = seat.own.tip.reach, height = seat.own.tip.height, load = seat.own.tip.load
      var played = List<Card>()
      for turn in 0..min(4, turns) {
        card = seat.hand.get(order / 4.pow(turn) % 4) else break
        if played.has(card) { break }
        played.push(card)
        if uses / 2.pow(turn) % 2 == 0 {
          load -= card.weight * card.length
        } else {
          reach += card.length
          height += card.rise
          load += card.weight * reach
        }

        if reach - seat.own.tip.reach > seat.gap or height < 1 or height > 9 { break }
        if load.abs() > seat.own.limit { break }
        if not heights.has(height) { heights.push(height) }
      }
    }
  }

  heights.sorted()
}

test "on every turn, both builders' reach is what a plain model finds" (
  crossing: Crossing,
  deal_number: Int,
  whims: [u8; 14],
) {
  var game = Game(crossing, deal_number)
  for turn, whim in whims {
    if game.ending() is not none { break }
    (yours, wrens) = (game.seat(:you), game.seat(:partner))
    expect sorted_heights(yours) == modeled_heights(yours, (14 - turn) / 2)
    expect sorted_heights(wrens) == modeled_heights(wrens, (15 - turn) / 2)

    ways = ways_to_play_on(game)
    if ways.is_empty() { break }
    game = game.after(ways[whim % ways.size]) else panic("the play was refused")
  }
}
