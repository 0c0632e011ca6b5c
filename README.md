# Meet Over the River

A cooperative card game. You build half of a bridge from the left bank, and Wren, whom the page plays, builds the other half from the right. You can't see each other's cards or talk, and you have seven turns each to meet at the same height without tipping a tower.

It's a web page of HTML and SVG, written in Stet. Stet's pages are experimental, and this one has only been tried in Chromium.

    stet run --watch    # serves the page, and prints its address
    stet test           # runs the tests, many of which need Chromium
    stet prove          # proves the claims

## Open questions for the owner

- **Should a tower tip backward?** The brief says that it tips when its sum exceeds the limit. Here a sum of −25 also tips a tower whose limit is 20, which is shown as ±20. Without that, hanging a card would always be safe.
- **Should every deal be winnable?** They're only shuffled. Of deals 1 to 200 at each crossing, 6 in the 1,000 can't earn three stars however you play, and Lantern Sound's deal 115 can't earn any. Such deals could be skipped.
- **Should Wren's flag be more honest?** It's not the height that Wren hopes for on about 4 turns in 10, even with a good partner. Weighting honesty more would change how often you win.
- **Should a replayed deal earn best stars?** It does, though you've seen Wren's cards by then.
- **Should a save that's been edited by hand be checked further?** It can have Wren tip its tower needlessly, and the verdict then says, wrongly, that Wren had no safe play. It can also claim any best stars. Playing can't lead to either. Checking Wren's plays against its choices would cut short saved games whenever Wren was retuned.

## How to play

Pick a card (keys 1 to 4), and then build it (B) or hang it (H). Each button says what would happen.

- **Build it,** and its length and rise are added to your half. It has to fit the gap, and end at a height from 1 to 9.
- **Hang it,** and it's a counterweight, as far behind your tower as it is long. There's no passing.
- **Either play is a hint.** Your flag moves to the height that your half had, plus the card's rise, and stays within 1 to 9. Wren gives extra weight to meeting at your flag, and prefers plays that keep its own flag honest. Afterward it tells you which of its flags it meant, and when it saw no way to meet.

The game ends when the gap closes, the turns run out or a tower tips.

| Stars | The join |
|-|-|
| 3 | No gap and no step |
| 2 | No gap, and a step of 1 |
| 1 | No gap and a step of 2, or a gap of 1 and a step of 0 or 1 |
| 0 | Anything else, or a tipped tower |

There are twenty cards, one for each length and rise, and a chart shows which you haven't seen. New game offers five crossings, and takes a deal number so that a friend can play the same cards. A few deals can't earn three stars. The browser keeps your game and your best stars.

## The rules that it keeps

### Proved

The game (half.stet, game.stet, join.stet):

- **A tower tips exactly when its sum of weight times distance is past its limit,** and a game ends in a fall exactly when one has. The sum is in whole numbers, over every card played on that side, and the limit is that side's own at that crossing.
- You go first, the builders take turns, and each has seven at most.
- Each of the twenty cards is always in just one place: a hand, the deck or a builder's half. A builder holds four on each of their turns.
- A play is accepted exactly when it's that builder's turn, they hold the card, and it's hung or it fits. It moves their flag as described above, and leaves the other builder's half and hand alone. The halves never overlap.
- If no tower has fallen, a game is graded exactly when the gap closes or both builders have had seven turns. Its gap and step are those of the girders that were built, and its stars are those in the table above. A closer join never gets fewer.

Wren, and the saved game that the page draws (partner.stet, progress.stet):

- **Wren chooses from its own hand and the visible plays.** Two games with the same crossing, the same plays and the same hand for Wren, in the same order, get the same play, whatever is in your hand or the deck.
- **Wren never tips its tower when it has a safe play.**
- On its turn Wren always makes a legal play. Its planning comes to an end, and doesn't panic.
- Saving a play, yours or the one that Wren chose, moves the rebuilt game on by just that play. One that's refused changes nothing. Your best stars change only when a game at that crossing ends with more.

What you're told (outlook.stet, game.stet, app.stet):

- On your turn, a choice's outlook is a warning exactly when your tower would fall. Otherwise the height, flag, gap or step that it gives comes true.
- The page saves a play that tips your tower only after you've said yes to a question.
- Your seat, the numbers of cards, whose turn it is and the ending are the same whatever Wren holds. Wren's last cards and its hopes are only given out once the game is over. The compiler refuses a view that asks for Wren's seat.

### Where the proofs stop

- No claim says what a view draws, so a right figure could still be shown wrongly, or for the other tower.
- The claims are about calls that return. Adding a play is proved not to panic, short of running out of stack or memory, but the views and the debrief aren't.
- The claims about a save cover the methods of `Progress`. Its fields are public, and nothing proves that the page changes it in no other way, or that a view doesn't make up a save to look ahead.
- A save that's been edited by hand is replayed as far as its plays are legal, but Wren's plays in it needn't be ones that Wren would choose.
- Wren's cards are hidden from a fair player. The deal's number fixes them all, and once the deck is empty, the chart's four unseen cards are Wren's.
- The claims in app.stet rely on Stet's model of a page, which is experimental.

### Only tested

- The page's figures, words and drawings match the game. Whole games are played at every crossing, against a plain model. (session.tests)
- The warning, the question and the verdict appear one past the limit and not at it, forward and backward, and give the right tower's limit. (choices.tests, outcome.tests)
- The whole page says the same for two deals that look alike from your seat, on every turn while there's a deck. Its drawing and labels are compared on two turns, by a list of attributes. (secrecy.tests)
- The page asks Wren to play, once, and the browser keeps what's saved. Two tabs can share a game, and the keys and the dialogs work.
- No button in mid-game loses your game or tips your tower when Enter or Space lands on it more than once. (keys.tests)
- Wren follows your flag, and plays well enough to win often.
- Wren only says that it hoped for a height if a star was possible there. (debrief.tests)

Nobody has listened to the sound, and the animations have only been seen in still pictures.

### Checked at run time

- A save that can't be read, or has a card's figures or the deal's number out of range, gives a fresh game with no best stars. A deal number that you type has to be from 1 to 9999.

## Where the brief was silent

- **Distances behind a tower are negative,** and it can tip either way. A load that equals the limit stands.
- **A girder's weight acts at its far end,** where it's drawn, which keeps the sums whole.
- **You may tip your own tower,** since you may have no other play, but the page asks first. A girder that closes the gap and tips the tower loses.

## The code

It's all in site/src.

| Part | Files |
|-|-|
| The rules | cards, half, join, crossings, game, outlook |
| Wren | partner picks out the safe plays, forecast and plans rank them, and debrief recalls its hopes |
| The state | progress is what's saved, and session changes it |
| The river | scene, frame, scenery, bridge, shapes, drive, finale |
| The rest of the page | app, gauges, status, hand, choices, tracker, outcome, chooser, help, keys, sound, words |

It uses Stet's look, dialogs, shortcuts and icons. It leaves out extra/data_table, because the chart of cards is a fixed grid with headings on two sides, and sorting it or folding its rows into cards would spoil it. It also leaves out toasts and tooltips, because Wren's last play and the effect of yours have to stay in sight while you think, on a touch screen too.
