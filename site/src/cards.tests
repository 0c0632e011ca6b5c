test "each length comes once with each rise" {
  expect all_cards().size == 20
  expect Set.of(all_cards().map(card => (card.length, card.rise))).size == 20
}

test "a shuffle keeps every card" (deal_number: Int) {
  expect shuffled_cards(deal_number).sorted_by(card => (card.length, card.rise)) == all_cards()
}

expect card_of(2, 1) == Card { length: 2, weight: 4, rise: 1 }
expect shuffled_cards(1) != shuffled_cards(2)
