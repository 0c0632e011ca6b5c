// The twenty cards that the game is played with.
import json { Json }
import random

pub type Length = Int where 1 <= it <= 4
pub type Weight = Int where 1 <= it <= 4
pub type Rise = Int where -2 <= it <= 2

pub data Card { length: Length, weight: Weight, rise: Rise }
pub Card is Json

// There's a row for each length, and a column for each rise from -2 to 2.
const weights: List<List<Weight>> = [
  [2, 1, 3, 2, 1],
  [1, 3, 2, 4, 3],
  [4, 2, 1, 3, 2],
  [3, 4, 2, 1, 4],
]

// The one card that has this length and rise.
pub fn card_of(length: Length, rise: Rise) -> Card {
  Card { length, weight: weights[length - 1][rise + 2], rise }
}

// How many of this card a full pack has.
pub spec fn copies_in_pack(card: Card) -> Int {
  if card == card_of(card.length, card.rise) { 1 } else { 0 }
}

// Each length comes once with each rise, so a builder can work out which cards are still unseen.
pub fn all_cards() -> List<Card> {
  claim result.size == 20 and every card: Card { result.count_of(card) == copies_in_pack(card) }

  var cards = List<Card>()
  for length in 1..=4 {
    for rise in -2..=2 { cards.push(card_of(length, rise)) }
  }

  cards
}

// The same number always gives the same order, so that a deal can be played again.
pub fn shuffled_cards(deal_number: Int) -> List<Card> {
  claim result.size == 20 and every card: Card { result.count_of(card) == copies_in_pack(card) }

  var cards = all_cards(), generator = random.new(deal_number)
  generator.shuffle(edit cards)
  cards
}
