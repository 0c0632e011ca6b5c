# Meet Over the River

A cooperative card game. You build half of a bridge from the left bank, and Wren, whom the page plays, builds the other half from the right. You can't see each other's cards or talk, and you have seven turns each to meet at the same height without tipping a tower.

It's a web page of HTML and SVG, written in Stet. Stet's pages are experimental, and this one has only been tried in Chromium.

    stet run --watch    # serves the page, and prints its address
    stet test           # runs the tests, many of which need Chromium
    stet test --scripts # also checks high contrast, with node and Chromium
    stet prove          # proves the claims

## How to play

Pick a card (keys 1 to 4), and then build it (B) or hang it (H). Each button says what would happen.

- **Build it,** and its length and rise are added to your half. It has to fit the gap, and end at a height from 1 to 9.
- **Hang it,** and it's a counterweight, as far behind your tower as it is long. There's no passing.
- **Either play flies a flag,** which shows where you hope to meet.

The game ends when the gap closes, the turns run out or a tower tips. A tower tips backward as well as forward, so a load of −25 tips one whose limit is ±20.

| Stars | The join |
|-|-|
| 3 | No gap and no step |
| 2 | No gap, and a step of 1 |
| 1 | No gap and a step of 2, or a gap of 1 and a step of 0 or 1 |
| 0 | Anything else, or a tipped tower |

There are twenty cards, one for each length and rise, and a chart shows which you haven't seen. New game offers five crossings, and takes a deal number so that a friend can play the same cards. The browser keeps your game and your best stars. A deal that you replay earns best stars too, though you've seen Wren's cards by then.

An earned star is solid, and the rest are hollow. In high contrast the chart inverts your cards, boxes the unseen ones and strikes out the played ones.

If your save can't be read, you get a new game with no best stars. The page says so in place of its first hint, until your first play or a new game.

### Flags

A height is **within a builder's reach** if their half is at it, or if the cards now in their hand could bring it there: each built or hung, in any order, in the turns that they have left, fitting the present gap, and never tipping their tower.

- **On your turn you can set your flag** to any height from 1 to 9 (F, then the number), or to follow the card (F twice). One that follows the card goes to the height that your half had, plus the card's rise, and stays within 1 to 9. Every new game begins that way. The heights within your reach are marked, and you may flag any other.
- **A setting goes with your next play,** and stays until you change it. Until you play, Wren doesn't see it, and a reload forgets it. So does a play or a new game in another tab.
- **Wren picks its flag with its play,** before drawing. It's the height at which Wren then hopes to meet, and in a tie Wren leaves it where it is. Wren gives extra weight to meeting at your flag.
- **Wren lowers its flag when it has no plan,** unless it's going along with you. A plan is any hope of a star, by Wren's own reckoning, and it prefers playing on with one to playing on without. If its play ends the game, it flags where its half ends, or lowers the flag if there's no star.
- **You may still win after a lowered flag.** Wren can't see your cards or what it will draw, so in mid-game it only says that it has no plan yet, and it may raise the flag again.
- **A flag flies behind its tower,** or is furled on the mast if counterweights are in its way.
- **Each tower's gauge lists its flags so far.** After the game, Wren names the cards that it meant to hang and build for each of its flags, or says that it meant to stay put, or that it had no plan.
- **A reload keeps every flag,** and the setting of your last play. A save from before flags could be chosen opens as the same game, with its flags where the cards pointed, and Wren says of those only that they followed its cards.

### Insisting

- **The Insist switch (I) works on your turn, while your flag is set to a height.** It stays on if you change the height, and turns off if you choose to follow the card, or when a setting would be forgotten. It goes with your next play alone, whose flag is listed as "5!". After that, yours is an ordinary flag.
- **Wren goes along with you.** It plays toward that height and flags it, even if it likes another better or expects no star there. A way that keeps a safe play for its next turn comes first. Of those it takes the best, or the shortest if it expects no star. It says that it went along, then and after the game.
- **If Wren would have ended the game had you only flagged that height,** it makes that same play and flag. That only counts as going along if the flag is at your height. It never closes the gap just to go along.
- **Wren won't bluff or tip its tower to go along.** If no safe play that leaves the gap open would keep that height within its reach, it answers as if you'd only flagged it, and says that it couldn't go along, or that it has no plan yet.

### Rules that always hold

- Wren never bluffs. Just after its play, a flag that it chose is within its reach, using only the cards that it kept.
- Wren's flag, like its play, comes only from its own hand and the plays and flags that it has seen.
- A flag never changes a load, what may be played, or a grade.
- Wren never turns down a height that you insist on just because it likes another better.
- Wren never lowers its flag in mid-game if a safe play that leaves the game going would have given it a plan.
- Going along, or lowering its flag in mid-game, Wren keeps a safe play whenever it can. It picks among the safe plays that leave the game going, and when going along, those that keep your height within its reach.
- While the game goes on, no flag, sign or builder covers a played weight's number.

### Limits

- **Keeping a safe play counts only the cards that Wren kept, and the gap as it then stands.** Your next girder may leave no room for the one that it counted on.
- **For a plan of its own, Wren may still risk a fall,** by keeping no safe play.
- **Deals stay as they're shuffled,** so a few can't earn three stars however you play. Of deals 1 to 200 at each crossing, that's 4 in the 1,000.
- **A save that's been edited by hand is only checked for legal plays.** It can claim any best stars, and give Wren plays and flags that it wouldn't choose. If Wren then tips needlessly, the verdict still says that it had no safe play.
- **A save of a game in which you insisted can't be read by an earlier build,** which would start afresh, with no best stars.

## The rules that it keeps

### Proved

The game (half.stet, game.stet, join.stet, reach.stet):

- **A tower tips exactly when its sum of weight times distance is past its limit,** and a game ends in a fall exactly when one has. The sum is in whole numbers, over every card played on that side, and the limit is that side's own at that crossing.
- You go first, the builders take turns, and each has seven at most.
- Each of the twenty cards is always in just one place: a hand, the deck or a builder's half. A builder holds four on each of their turns.
- A play is accepted exactly when it's that builder's turn, they hold the card, and it's hung or it fits. It flies the flag that goes with it, keeps their earlier flags, and leaves the other builder's half and hand alone. The halves never overlap.
- If no tower has fallen, a game is graded exactly when the gap closes or both builders have had seven turns. Its gap and step are those of the girders that were built, and its stars are those in the table above. A closer join never gets fewer.
- **A flag never changes a load, what may be played, or a grade.** Two games that differ only in their flags allow the same plays, end alike, and still differ only in their flags after the same card is played.
- The game finds every height that's within a builder's reach, and no others.

Wren, and the saved game that the page draws (partner.stet, progress.stet):

- **Wren chooses from its own hand and the visible plays.** Two games with the same crossing, the same plays and flags and the same hand for Wren, in the same order, get the same play and the same flag, whatever is in your hand or the deck.
- **Wren never tips its tower when it has a safe play** on that turn.
- **Wren never bluffs.** It always flies a height or lowers its flag, and just after its play, any height that it flew is within its reach with only the cards that it kept.
- **When you insist on a height, Wren flags it or ends the game,** as long as some play would leave the game going and that height within its reach.
- **Wren never lowers its flag in mid-game if a safe play that leaves the game going would have given it a plan,** by its own reckoning.
- **Going along, or lowering its flag in mid-game, Wren keeps a safe play whenever it can,** counting the cards that it kept and the gap as it then stands.
- Wren first picks a play of its own. It only swaps that for one that flags your height, and only if neither play ends the game.
- If Wren's play ends the game, its flag is where its half ends if there's a star, and is lowered if there's none.
- On its turn Wren always makes a legal play. Its planning comes to an end, and doesn't panic.
- Saving a play, yours or Wren's, adds just that play and its flag to the saved game. One that's refused changes nothing. Your best stars change only when a game at that crossing ends with more.

What you're told (outlook.stet, game.stet, app.stet):

- On your turn, what's worked out for Build it and Hang it comes true: the flag, and the height, gap or step. It's a warning exactly when your tower would fall.
- The page saves a play that tips your tower only after you've said yes to a question.
- What the game tells the page is the same whatever Wren holds: your hand, both halves, the numbers of cards, whose turn it is and the ending. Wren's last cards and its plans are only given out once the game is over. The compiler refuses a view that asks to see the game from Wren's side.

### Where the proofs stop

- No claim says what a view draws, so a right figure could still be shown wrongly, or for the other tower.
- A proof says nothing about code that panics or never ends. Adding a play is proved not to panic, short of running out of stack or memory, but drawing the page and recalling Wren's plans aren't.
- The claims about a save cover the methods of `Progress`. Its fields are public, and nothing proves that the page changes it in no other way, or that a view doesn't make up a save to look ahead.
- A save that's been edited by hand is replayed as far as its plays are legal, but Wren's plays and flags in it needn't be ones that Wren would choose. Nor did Wren choose the flags in a save from before it could, so those may be out of its reach.
- Two rules of insisting are only tested: that Wren never ends the game just because you insisted, and that insisting binds only one answer.
- No claim says that Wren plays well, or that its flag is its best hope. The claim about keeping a plan takes Wren's reckoning as it is, and whether that finds a star is only tested.
- Wren's cards are hidden from a fair player. The deal's number fixes them all, and once the deck is empty, the chart's four unseen cards are Wren's.
- The claims in app.stet rely on Stet's model of a page, which is experimental.

### Only tested

- The page's figures, words and drawings match the game. Whole games are played at every crossing, against a plain model. (session.tests)
- The warning, the question and the verdict appear one past the limit and not at it, forward and backward, and give the right tower's limit. (choices.tests, outcome.tests)
- The whole page says the same for two deals that look alike from your seat, on every turn while there's a deck. Its drawing and labels are compared on two turns, by a list of attributes. (secrecy.tests)
- The page asks Wren to play, once, and the browser keeps what's saved. Two tabs can share a game, and the keys and the dialogs work.
- No button in mid-game loses your game or tips your tower when Enter or Space lands on it more than once. (keys.tests)
- Your flag's setting: what a reload, a new game and another tab do to it, and that pointer, touch and keys all set it. The marks, the lists of flags, and old saves are read back from the page. (flags.tests)
- The Insist switch: what turns it off, that it goes with one play, and that pointer, touch and keys all work it. What the page says of Wren's answer is read back. (insisting.tests)
- What the page says of a lowered flag is read back, and so are games in which Wren has to keep a plan or a safe play. (status.tests)
- A save that can't be read is reported, and no other. The notice goes with a play or a new game, and covers nothing. (status.tests, app.tests)
- When Wren ends the game or can't go along, it answers just as if you'd only flagged the height. That's tried for every height on every turn of 100 games. In 500 more in which you never insist, its plays, flags and plans are held to a recording. (debrief.tests)
- Wren heeds your flag, and leaves its own alone in a tie. Choosing for both seats on deals 1 to 1,000, it earns three stars on 939, 855, 744, 718 and 656, from Millbrook to Lantern Sound. The test holds it to the 881, 785, 695, 635 and 590 that it earned before flags could be chosen. (partner.tests)
- Wren only flags a height if a star was possible there or you insisted on it, and doesn't lower its flag in mid-game if any play that goes on could lead to one with your half as it stands. The cards that it names afterward do lead to its flag. (debrief.tests)
- At 360 by 640, the bridge, your cards, your flag's setting, the Insist switch, both buttons and the row that gives the gap are in sight together. The towers' gauges are just below them. (app.tests)
- A play that would tip your tower is previewed with a warning sign, and on a phone the tower hides no girder's weight. The flags' dashed lines are painted behind the weights. (scene.tests)
- Nothing is painted over a played weight's number, and the flags and the warning sign stay clear of the weights. That's measured in 40 crowded games at 360 by 640 and at 1280 by 720, with each card picked, and the weights and flags are laid out in 5,000. (weights.tests)
- In high contrast, dark and light, the stars can be counted, the chart's three kinds of card differ, and each bar shows against its limits. That's read off the screen, with the forced colors emulated. (test/high-contrast.mjs)

Nobody has listened to the sound, and the animations have only been seen in still pictures.

### Checked at run time

- A save that can't be read, or has a card's figures or the deal's number out of range, gives a fresh game with no best stars, and the page says so. A deal number that you type has to be from 1 to 9999.

## Where the brief was silent

- **Distances behind a tower are negative.** A load that equals the limit stands.
- **A girder's weight acts at its far end,** where it's drawn, which keeps the sums whole.
- **You may tip your own tower,** since you may have no other play, but the page asks first. A girder that closes the gap and tips the tower loses.

## The code

It's all in site/src.

| Part | Files |
|-|-|
| The rules | cards, half, join, crossings, game, reach, outlook |
| Wren | partner picks out the safe plays and decides whether to go along, forecast and plans rank them and find its hope, and debrief recalls its plans |
| The state | progress is what's saved, and session changes it |
| The river | scene, frame, scenery, bridge, layout, shapes, drive, finale |
| The rest of the page | app, gauges, status, hand, flags, choices, tracker, outcome, chooser, help, keys, sound, words |

It uses Stet's look, dialogs, shortcuts and icons. It leaves out extra/data_table, because the chart of cards is a fixed grid with headings on two sides, and sorting it or folding its rows into cards would spoil it. It also leaves out toasts and tooltips, because Wren's last play and the effect of yours have to stay in sight while you think, on a touch screen too. Your flag's setting is the browser's own radio buttons and not a menu, so that all the marks show at once, and Insist is the browser's own switch.
