// The figures under the river: each tower's load against its limit, and how the game stands.
import ./game { Game, Side }
import ./half { Half, Piece }
import ./words { flag_text, number, term, whose }

pub view Gauges(game: Game) {
  <div class="gauges">
    <LoadGauge side={:you} half={game.half(:you)}/>
    <dl class="standing">
      <div><dt>"Gap"</dt><dd>"{game.join().gap}"</dd></div>
      <div><dt>"Step"</dt><dd>"{game.join().step}"</dd></div>
      <div><dt>"Deck"</dt><dd>"{game.cards_in_deck()}"</dd></div>
      <div><dt>"Turns left"</dt><dd>"{game.your_seat().turns_left / 2}"</dd></div>
    </dl>
    <LoadGauge side={:partner} half={game.half(:partner)}/>
  </div>
}

view LoadGauge(side: Side, half: Half) {
  live needle = needle_percent(side, half)

  <section class="gauge side-{side.name}" class.tipped={half.is_tipped()}>
    <div class="reading">
      <h2>"{whose(side)} tower"</h2>
      <p class="load">"Load " <b>{number(half.tip.load)}</b> ", limit ±{half.limit}"</p>
    </div>
    <div class="track" aria-hidden="true">
      <div
        class="fill"
        style.left="{min(@needle, 50)}%"
        style.right="{100 - max(@needle, 50)}%"
      ></div>
      <div class="needle" style.left="{@needle}%"></div>
    </div>
    <p class="flags">"Flags: " <b>{flags_text(half)}</b></p>
    <p class="sum">{sum_text(half)}</p>
  </section>
}

// The limits are at 10% and 90% of the track, and the needle moves the way that the tower leans.
fn needle_percent(side: Side, half: Half) -> Int {
  rightward = if side == :you { half.tip.load } else { -half.tip.load }
  (50 + 40 * rightward / half.limit).clamp(1, 99)
}

fn flags_text(half: Half) -> Text {
  if half.pieces.is_empty() { return "none yet" }
  half.pieces.map(listed_flag).join(", ")
}

fn listed_flag(piece: Piece) -> Text {
  if piece.play.signal is :insist(height) { "{height}!" } else { flag_text(piece.flag) }
}

fn sum_text(half: Half) -> Text {
  if half.pieces.is_empty() { return "The load is the sum of weight × distance." }
  terms = half.pieces.map(piece => term(piece.play.card.weight, piece.distance)).join(" ")
  "{terms.strip_prefix("+ ") else terms} = {number(half.tip.load)}"
}
