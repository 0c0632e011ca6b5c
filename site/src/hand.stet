// Your cards, face up, and Wren's, face down.
import ./cards { Card }
import ./frame { Point }
import ./session
import ./shapes { Girder, WeightTag }
import ./words { card_text, signed }

pub view Hand() {
  <div id="hand" class="hand side-you" role="group" aria-label="Your hand" tabindex="-1">
    for card in session.seat.hand key card_text(card) {
      <button
        class="plain playing-card"
        aria-label={card_text(card)}
        aria-pressed={session.selected == card}
        on.click={session.pick_up(card)}
      >
        <CardPicture card={card}/>
        <span class="figure"><span>"Length"</span><b>"{card.length}"</b></span>
        <span class="figure"><span>"Weight"</span><b>"{card.weight}"</b></span>
        <span class="figure"><span>"Rise"</span><b>{signed(card.rise)}</b></span>
      </button>
    }
  </div>
}

view CardPicture(card: Card) {
  live from = Point { x: F64(50 - card.length * 11), y: F64(25 + card.rise * 8) }
  live to = Point { x: F64(50 + card.length * 11), y: F64(25 - card.rise * 8) }

  <svg viewBox="0 0 108 80" aria-hidden="true">
    <Girder from={@from} to={@to} bays={card.length}/>
    <WeightTag at={Point { x: @to.x - 2.0, y: @to.y + 12.0 }} weight={card.weight}/>
  </svg>
}

pub view PartnersHand() {
  live count = session.game.cards_held(:partner)

  <div
    class="partners-hand side-partner"
    class.thinking={session.game.to_play() == :partner}
    role="img"
    aria-label="Wren holds {@count} cards"
  >
    <span class="wide-only">"Wren's hand"</span>
    for i in 0..@count {
      <span class="card-back" style.animation-delay="{i * 120}ms"></span>
    }
  </div>
}
