import test_tabs { open_tab }
import ./cards { card_of }
import ./half { Play }
import ./helpers { played_out }

test "two flags that agree sound the same" {
  game = played_out(:millbrook, 1, rounds: 1).game()
  expect tune(game, :you) == [440.0] and tune(game, :partner) == [440.0]
}

test "muting outlasts a reload" with test_tabs {
  tab = open_tab("/")
  expect tab.attribute("Mute", "aria-pressed") == "false"
  tab.click("Mute")
  tab.reload()
  expect tab.attribute("Mute", "aria-pressed") == "true"
}

test "a lowered flag sounds below every height" {
  var game = Game(:millbrook, 1)
  expect game.play(:you, Play { card: card_of(3, 1), use: :hang, signal: :lower })
  expect tune(game, :you) == [196.0]
}
