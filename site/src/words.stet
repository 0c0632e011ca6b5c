// How the game's things are put into words.
import ./cards { Card }
import ./game { Side }
import ./half { Height, Play }

pub table name_of(side: Side) -> Str {
  :you     => "You"
  :partner => "Wren"
}

pub table whose(side: Side) -> Str {
  :you     => "Your"
  :partner => "Wren's"
}

// A true minus sign is easier to see than a hyphen.
pub fn number(n: Int) -> Text {
  if n < 0 { "−{n.abs()}" } else { "{n}" }
}

pub fn signed(n: Int) -> Text {
  if n > 0 { "+{n}" } else { number(n) }
}

pub fn card_text(card: Card) -> Text {
  "length {card.length}, weight {card.weight}, rise {signed(card.rise)}"
}

pub fn play_text(play: Play) -> Text {
  verb = if play.use == :build { "built" } else { "hung" }
  "{verb} {card_text(play.card)}"
}

pub fn flag_text(flag: Height?) -> Text {
  if flag is some(height) { "{height}" } else { "lowered" }
}

// One piece's part in a tower's sum, such as "+ 3×5" or "− 4×2".
pub fn term(weight: Int, distance: Int) -> Text {
  sign = if distance < 0 { "−" } else { "+" }
  "{sign} {weight}×{distance.abs()}"
}
