import test_tabs { open_tab }
import ./cards { card_of }
import ./helpers { hang, played_out, written }

test "two flags that agree sound the same" {
  game = played_out(written(:millbrook, 1), rounds: 1).game()
  expect tune(game, :you) == [440.0] and tune(game, :partner) == [440.0]
}

test "muting outlasts a reload" with test_tabs {
  tab = open_tab("/")
  expect tab.attribute("Mute", "aria-pressed") == "false"
  tab.click("Mute")
  tab.reload()
  expect tab.attribute("Mute", "aria-pressed") == "true"
}

test "a lowered flag sounds below every height" {
  var game = Game(:millbrook, 1)
  expect game.play(:you, hang(card_of(3, 1), :lower))
  expect tune(game, :you) == [196.0]
}
