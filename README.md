# Meet Over the River

A cooperative card game. You build half of a bridge from the left bank, and Wren, whom the page plays, builds the other half from the right. You can't see each other's cards or talk, and you have seven turns each to meet at the same height without tipping a tower.

It's a web page of HTML and SVG, written in Stet. Stet's pages are experimental, and this one has only been tried in Chromium.

    stet run --watch    # serves the page, and prints its address
    stet test           # runs the tests, many of which need Chromium
    stet prove          # proves the claims

## How to play

Pick a card (keys 1 to 4), and then build it (B) or hang it (H). Each button says what would happen.

- **Build it,** and its length and rise are added to your half. It has to fit the gap, and end at a height from 1 to 9.
- **Hang it,** and it's a counterweight, as far behind your tower as it is long. There's no passing.
- **Either play is a hint.** Your flag moves to the height that your half had, plus the card's rise, and stays within 1 to 9. Wren gives extra weight to meeting at your flag, and prefers plays that keep its own flag honest. Afterward it tells you which of its flags it meant.

The game ends when the gap closes, the turns run out or a tower tips.

| Stars | The join |
|-|-|
| 3 | No gap and no step |
| 2 | No gap, and a step of 1 |
| 1 | No gap and a step of 2, or a gap of 1 and a step of 0 or 1 |
| 0 | Anything else, or a tipped tower |

There are twenty cards, one for each length and rise, and a chart shows which you haven't seen. New game offers five crossings, and takes a deal number so that a friend can play the same cards. Deals are only shuffled, so three stars may not always be possible. The browser keeps your game and your best stars.

## The rules that it keeps

These are proved, for calls that return:

- **A tower tips exactly when its sum of weight times distance is past its limit,** and a game ends in a fall exactly when one has. The sum is in whole numbers, over every card played on that side. (half.stet, game.stet)
- **Wren chooses from its own hand and the visible plays.** Two games with the same crossing, the same plays and the same hand for Wren get the same play, whatever is in your hand or the deck. (partner.stet)
- **Wren never tips its tower when it has a safe play.** On its turn, if it holds a card, it makes a legal play. (partner.stet)
- A play is accepted exactly when it's that builder's turn, they hold the card, and it's hung or it fits. It leaves the other builder's half and hand alone, and the halves never overlap. (game.stet)
- Only a join with no gap and no step is graded seamless, and a closer join never gets fewer stars. (join.stet)

These are only tested:

- The builders take turns, no card is lost or repeated, no hand runs out, and a game takes 14 turns at most.
- The gap, the step and the flags are worked out correctly, and the grades match the table above.
- Wren's planning finishes without a panic, follows your flag, and plays well enough to win often.
- The page's figures, words and drawings match the game, including the limit that it shows.
- Saving, two tabs sharing a game, the keys and the dialogs work.

Nobody has listened to the sound, and the animations have only been seen in still pictures.

## Where the brief was silent

- **A tower can also tip backward.** Distances behind it are negative, and the limit is shown as, say, ±20. Otherwise hanging a card would always be safe. A load that equals the limit stands.
- **A girder's weight acts at its far end,** where it's drawn, which keeps the sums whole.
- **You may tip your own tower,** since you may have no other play, but the page asks first. A girder that closes the gap and tips the tower loses.

## The code

It's all in site/src.

| Part | Files |
|-|-|
| The rules | cards, half, join, crossings, game |
| Wren | partner picks out the safe plays, forecast and plans rank them, and debrief recalls its hopes |
| The state | progress is what's saved, and session changes it |
| The river | scene, frame, scenery, bridge, shapes, drive, finale |
| The rest of the page | app, gauges, status, hand, choices, tracker, outcome, chooser, help, keys, sound, words |

It uses Stet's look, dialogs, shortcuts and icons. It leaves out extra/data_table, because the chart of cards is a fixed grid with headings on two sides, and sorting it or folding its rows into cards would spoil it. It also leaves out toasts and tooltips, because Wren's last play and the effect of yours have to stay in sight while you think, on a touch screen too.
