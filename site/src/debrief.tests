// What Wren says of its flags once the game is over.
import json
import test_tabs
import ./helpers { open_save, played_out, text_of, written }

// This girder leaves Wren at height 7 and load 8, so the next needs a counterweight first.
test "Wren names the cards that it meant to hang and build, in order" with test_tabs {
  plays = "build 2/2/0, hang 3/2/+2, build 2/3/+2, build 1/2/+1, hang 3/4/-2"
  tab = open_save(json.encode(played_out(written(:millbrook, 24, plays))))
  expect text_of(tab, ".debrief li:nth-child(3)")
    == "I built length 3, weight 3, rise +1. I flagged 5, and meant to "
      + "hang length 4, weight 4, rise +2, then build length 4, weight 3, rise −2."
}
