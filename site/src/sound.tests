import test_tabs { open_tab }
import ./helpers { played_out }

test "two flags that agree sound the same" {
  game = played_out(:millbrook, 1, rounds: 1).game()
  expect tune(game, :you) == [440.0] and tune(game, :partner) == [440.0]
}

test "muting outlasts a reload" with test_tabs {
  tab = open_tab("/")
  expect tab.attribute("Mute", "aria-pressed") == "false"
  tab.click("Mute")
  tab.reload()
  expect tab.attribute("Mute", "aria-pressed") == "true"
}
