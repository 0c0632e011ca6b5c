import test_tabs { css }
import ./cards { Card, card_of }
import ./half { Half, Height }
import ./helpers { build, open_deal, pick, text_of }

table first_round(deal_number: Int) -> Str {
  4    => "build 4/1/+1, build 1/1/+2"
  10   => "hang 1/2/-2, build 3/2/+2"
  else => "hang 1/3/0, build 1/2/+1"
}

// These are second turns at Frost Narrows, where your limit is 10 and Wren's is 22.
test "a play that takes your tower just to its limit gets no warning, and stands" with test_tabs {
  (deal_number, card, choice, told, load) = each(
    (4, "2/1/-2", "Build it", "End at height 5, with a gap of 8, and flag 5. Load 4 + 1×6", "10"),
    (10, "2/4/+1", "Hang it", "Stay at height 6, and flag 7. Load −2 − 4×2", "−10"),
  )
  tab = open_deal(:frost, deal_number, first_round(deal_number))
  pick(tab, card)
  expect text_of(tab, "[aria-label='{choice}']:not(.tips) span") == "{told} = {load}"
  tab.click(choice)
  expect text_of(tab, ".turn") == "Wren is thinking…"
  expect text_of(tab, ".side-you .load") == "Load {load}, limit ±10"
  expect tab.count(css(".tipped, .falls-left, .falls-right")) == 0
}

test "a play that goes one past your limit gets a warning and a question, and falls"
    with test_tabs {
  (deal_number, card, choice, sum, load, way, flag) = each(
    (4, "3/1/0", "Build it", "4 + 1×7", "11", "right", 7),
    (13, "2/4/+1", "Hang it", "−3 − 4×2", "−11", "left", 7),
  )
  tab = open_deal(:frost, deal_number, first_round(deal_number))
  pick(tab, card)
  expect text_of(tab, ".tips > *")
    == "{choice} | Your tower would tip! You'd flag {flag}. Load {sum} = {load}"
  tab.click(choice)
  expect tab.is_visible("Its load would be {load}, and it can only take 10 either way.")
  tab.click("Let it fall")
  expect text_of(tab, "#verdict, #reason")
    == "Your tower tipped | Its load came to {load}, past its limit of ±10."
  expect text_of(tab, ".tipped .load") == "Load {load}, limit ±10"
  expect tab.count(css(".side-you .falls-{way} .mast")) == 1
}

fn told_of_building(card: Card, height: Height, gap: Int, limit: Size = 20) -> Text {
  seat = Seat { hand: [card], own: Half(height, limit), other: Half(5, 20), gap, turns_left: 2 }
  outlook_text(seat, build(card))
}

test "you're told why a girder can't be built, and not that it would tip" {
  expect told_of_building(card_of(3, 1), 5, 2, limit: 1) == "It's longer than the gap."
  expect told_of_building(card_of(3, 1), 9, 3, limit: 1) == "It would climb above height 9."
  expect told_of_building(card_of(3, -1), 1, 3, limit: 1) == "It would dip below height 1."
}

test "a girder that closes the gap is only called a join if your tower would stand" {
  card = card_of(3, 1)
  expect told_of_building(card, 4, 3, limit: 9)
    == "Join the bridge, dead level, and flag 5!\nLoad 0 + 3×3 = 9"
  expect told_of_building(card, 2, 3)
    == "Join the bridge, with a step of 2, and flag 3.\nLoad 0 + 3×3 = 9"
  expect told_of_building(card, 4, 3, limit: 8)
    == "Your tower would tip! You'd flag 5.\nLoad 0 + 3×3 = 9"
}
