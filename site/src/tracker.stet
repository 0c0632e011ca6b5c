// A chart of all twenty cards, which saves you from counting them. It's drawn from your seat, so it
// can't give away Wren's hand.
import ./cards { Card, card_of }
import ./game { Seat }
import ./words { signed }

table Whereabouts | label: Str {
  unseen          | "Deck or Wren"
  yours           | "Yours"
  played          | "Played"
}

fn whereabouts(seat: Seat, card: Card) -> Whereabouts {
  if seat.hand.has(card) { :yours } else if seat.has_been_played(card) { :played } else { :unseen }
}

pub view Tracker(seat: Seat) {
  <section class="tracker side-you">
    <table aria-label="The weight of each card, by its length and rise">
      <thead>
        <tr>
          <th scope="row">"Rise"</th>
          for rise in -2..=2 { <th scope="col">{signed(rise)}</th> }
        </tr>
      </thead>
      <tbody>
        for length in 1..=4 {
          <tr>
            <th scope="row">"Length {length}"</th>
            for rise in -2..=2 {
              card = card_of(length, rise)
              place = whereabouts(seat, card)
              <td class="is-{place.name}" aria-label="Weight {card.weight}: {place.label}">
                "{card.weight}"
              </td>
            }
          </tr>
        }
      </tbody>
    </table>
    <p class="legend">
      <span>"Weights:"</span>
      for place in Whereabouts.all { <span class="is-{place.name}">{place.label}</span> }
    </p>
  </section>
}
