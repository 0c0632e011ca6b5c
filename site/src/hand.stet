// Your cards, face up, and Wren's, face down.
import ./cards { Card }
import ./frame { Point }
import ./session
import ./shapes { Girder, WeightTag, girder_hook }
import ./words { card_text, signed }

pub view Hand() {
  <div id="hand" class="hand side-you" role="group" aria-label="Your hand" tabindex="-1">
    for card in session.seat.hand key card_text(card) {
      <button
        class="plain playing-card"
        aria-label={card_text(card)}
        aria-pressed={session.selected == card}
        on.click={session.pick_up(card)}
      >
        <CardPicture card={card}/>
        <span class="figure"><span>"Length"</span><b>"{card.length}"</b></span>
        <span class="figure"><span>"Weight"</span><b>"{card.weight}"</b></span>
        <span class="figure"><span>"Rise"</span><b>{signed(card.rise)}</b></span>
      </button>
    }
  </div>
}

view CardPicture(card: Card) {
  live from = Point { x: F64(50 - card.length * 11), y: F64(25 + card.rise * 8) }
  live to = Point { x: F64(50 + card.length * 11), y: F64(25 - card.rise * 8) }

  <svg viewBox="0 0 100 78" aria-hidden="true">
    <Girder from={@from} to={@to} card={card}/>
    <WeightTag at={girder_hook(@from, @to)} weight={card.weight}/>
  </svg>
}

pub view PartnersHand() {
  live count = session.game.cards_held(:partner)

  <div
    class="partners-hand side-partner"
    class.thinking={session.game.to_play() == :partner}
    role="img"
    aria-label="Wren holds {@count} cards"
  >
    <span class="wide-only">"Wren's hand"</span>
    for i in 0..@count {
      <span class="card-back" style.animation-delay="{i * 120}ms"></span>
    }
  </div>
}

// One of Wren's cards, turned over at the end of a game.
pub view RevealedCard(card: Card) {
  <div class="revealed-card" role="img" aria-label={card_text(card)}>
    <CardPicture card={card}/>
    "{card.length} long, {signed(card.rise)}"
  </div>
}
