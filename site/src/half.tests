import ./cards { card_of }
import ./helpers { build, hang }

fn half_after(plays: [Play], limit: Size = 20) -> Half {
  var half = Half(5, limit)
  for play in plays { half.add(play) }

  half
}

// These cards weigh 3, 4 and 2.
const climb = build(card_of(3, 1))
const heavy_climb = build(card_of(2, 1))
const counterweight = hang(card_of(3, -1))

test "a girder weighs on its far end, and a counterweight hangs its own length behind" {
  half = half_after([climb, counterweight, heavy_climb])
  expect half.pieces.map(piece => piece.distance) == [3, -3, 5]
  expect half.tip == Tip { reach: 5, height: 7, load: 9 - 6 + 20 }
}

test "a tower stands at its limit, and tips one past it, in either direction" {
  expect not half_after([climb], limit: 9).is_tipped()
  expect half_after([climb], limit: 8).is_tipped()
  expect not half_after([counterweight], limit: 6).is_tipped()
  expect half_after([counterweight], limit: 5).is_tipped()
}

test "a warning that a play would tip the tower comes true" (plays: List<Play>, next: Play) {
  expect half_after(plays).would_tip(next) == half_after(plays + [next]).is_tipped()
}

test "a flag that follows the card is at the tip's height plus its rise, even if it's only hung" {
  expect half_after([]).flag() is none
  expect half_after([climb]).flag() == 6
  expect half_after([climb, heavy_climb, counterweight]).flag() == 6
}

test "a flag stops at the top and the bottom of the tower" {
  expect Half(8, 20).tip.flag_of(hang(card_of(1, 2))) == 9
  expect Half(2, 20).tip.flag_of(hang(card_of(1, -2))) == 1
}

test "a play can fly any flag or lower it, and leaves the same tip" {
  plays = [Play { ..climb, signal: :fly(1) }, Play { ..counterweight, signal: :lower }, heavy_climb]
  expect half_after(plays).pieces.map(piece => piece.flag) == [1, none, 7]
  expect half_after(plays[..2]).flag() is none
  expect half_after(plays).tip == half_after([climb, counterweight, heavy_climb]).tip
}
