// The line that says whose turn it is, and what the partner has just done.
import ./game { Game }
import ./words { play_text }

pub view Status(game: Game, has_lost_save: Bool) {
  <p class="turn" role="status">
    match game.to_play() {
      some(:you) => {
        <b class="side-you">
          if game.your_seat().turns_left <= 2 { "Your last turn. " } else { "Your turn. " }
        </b>
        // A small phone has no room for both.
        if has_lost_save {
          <strong class="lost-save">
            "Your saved game couldn't be read, so this is a new one, with no best stars."
          </strong>
        } else {
          {news(game)}
        }
      }
      some(:partner) => <b class="side-partner">"Wren is thinking…"</b>
      none => {}
    }
  </p>
}

fn news(game: Game) -> Text {
  piece = game.half(:partner).pieces.last()
    else return "Pick a card, then build it or hang it. Meet Wren at the same height, and don't tip your tower."

  yours = game.half(:you)
  reply = if piece.play.goes_along_with(yours) {
    " It went along with you."
  } else if yours.insistence() is not none {
    " It couldn't go along with you."
  } else {
    ""
  }

  match piece.flag {
    some(height) => "Wren {play_text(piece.play)}, and flagged height {height}.{reply}"
    none => "Wren {play_text(piece.play)}, and lowered its flag. It has no plan yet."
  }
}
