# Meet Over the River

This is a cooperative card game for one person. You build half of a bridge from the left bank, and Wren, whom the page plays, builds the other half from the right. You can't talk or see each other's cards, and you try to meet at the same height without tipping a tower.

It's a web page of HTML and SVG, written in Stet. To play, run the first of these commands, and open the address that it prints.

    stet run --watch    # serves the page
    stet test           # runs the tests, many of which need Chromium
    stet test --scripts # also checks high contrast, with node and Chromium
    stet prove          # proves the claims

## An example game

A first visit opens on Millbrook, deal 1, and New game can deal it again. The river is 12 wide, you start at height 3 and Wren at 5, and each tower can take a load of 20. A card is written here as length/weight/rise. For each play, pick the card, and then press Build it or Hang it.

| You do this | Your load | The page then says | The gap |
|-|-|-|-|
| Build 4/4/+2. | 16 | Wren built length 3, weight 1, rise 0, and flagged height 5. | 5 |
| Hang 3/3/+1, to lighten your load. | 7 | Wren built length 1, weight 2, rise +1, and flagged height 6. | 4 |
| Set your flag to 6, to agree, and hang 3/4/−2. | −5 | Wren hung length 4, weight 3, rise −2, and flagged height 6. | 4 |
| Build 3/2/+2. | 9 | Wren hung length 2, weight 2, rise 0, and flagged height 6. | 1 |
| Build 1/1/−1. | 17 | Seamless! You met at height 6, with no gap and no step. | 0 |

That earns three stars, and Wren can now talk. Of its first turn it says, "I built length 3, weight 1, rise 0. I flagged 5, and meant to stay put."

## The rules

Each rule is given once. Those that are called proved hold for every game, and **all the others are only tested.**

### Building

These rules are proved.

- There are twenty cards, one for each length from 1 to 4 and each rise from −2 to +2. Each is always in just one place: a hand, the deck or a builder's half.
- You go first, and then you and Wren take turns, for seven each at most. On their turn a builder holds four cards, and plays one. There's no passing, and a play leaves the other builder's half and hand alone.
- **If you build a card,** its length and rise are added to your half. It has to fit the gap and end at a height from 1 to 9, so the halves never overlap. Its weight acts at its far end.
- **If you hang a card,** it's a counterweight, as far behind your tower as it is long. Any card can be hung, and a distance behind the tower is negative.
- **A tower tips exactly when its load is past its limit,** forward or backward. The load is the whole-number sum of weight times distance, over every card played on that side. So a tower whose limit is ±20 stands at 20, and tips at −21. Each side of a crossing has its own limit.
- You may tip your own tower, since you may have no other play, but the page asks you first.
- The game ends when a tower tips, the gap closes or the turns run out. If both towers stand, the join is graded on its gap and its step, which is the difference between the two heights. A closer join never gets fewer stars.

| Stars | The join |
|-|-|
| 3 | There's no gap and no step. |
| 2 | There's no gap, and a step of 1. |
| 1 | There's no gap and a step of 2, or a gap of 1 and a step of 0 or 1. |
| 0 | It's any other join, or a tower tipped, even by the girder that closed the gap. |

### Flags

Each play flies a flag, to show where its builder hopes to meet. A height is **within a builder's reach** if their half is at it, or if the cards now in their hand could bring it there. Those may be built or hung in any order in the turns that are left, fitting the present gap and never tipping the tower.

These rules are proved.

- A flag flies at a chosen height, is lowered, or follows the card. One that follows the card goes to the height that the half had, plus the card's rise, and stays within 1 to 9. Earlier flags are kept.
- A flag never changes a load, what may be played, or a grade.
- The game finds every height that's within a builder's reach, and no others.

These are only tested.

- On your turn you can set your flag to any height from 1 to 9, or to follow the card, which is how every game begins. The heights within your reach are marked, and you may flag any other.
- A setting goes with your next play, and stays until you change it. Until you play, Wren doesn't see it, and a reload forgets it. So does a play or a new game in another tab.
- While your flag is set to a height, you can turn on **Insist,** to ask Wren to go along with it. The switch stays on if you change the height. It turns off if you choose to follow the card, or when a setting would be forgotten.
- Insisting goes with your next play alone, and binds one answer. After that, yours is an ordinary flag.

### How Wren plays

Wren picks its flag with its play, before it draws. It has a **plan** if it has any hope of a star, by its own reckoning. A play is **safe** if it doesn't tip the tower, and it **goes on** if it's safe and doesn't end the game.

These rules are proved.

- **Wren chooses from its own hand and the plays and flags that it has seen.** At the same crossing, with the same cards in the same order, it makes the same play and flag whatever is in your hand or the deck.
- On its turn it always makes a legal play, and either flags a height or lowers its flag.
- **It never tips its tower when it has a safe play.**
- **It never bluffs.** Just after its play, any height that it flagged is within its reach, with only the cards that it kept.
- **If you insist on a height, it goes along and flags that height,** even if it likes another better or expects no star there. It only doesn't if it ends the game, or if no play that goes on would keep the height within its reach.
- Wren first picks a play of its own. It only swaps that for one that goes along, and only if neither play ends the game.
- It never lowers its flag in mid-game if a play that goes on would have given it a plan.
- Going along, or lowering its flag in mid-game, it keeps a safe play for its next turn whenever it can. It picks among the plays that go on, and when going along, those that keep your height within its reach.
- If its play ends the game, it flags where its half ends, or lowers its flag if there's no star.

These are only tested.

- Wren's own flag is the height at which it most hopes to meet, and in a tie it leaves the flag where it is. It gives extra weight to meeting at your flag.
- Unless it's going along, it only flags a height where a star is possible, and it lowers its flag when it has no plan. It doesn't lower it in mid-game if any play that goes on could lead to a star with your half as it stands.
- You may still win after a lowered flag, since Wren can't see your cards or what it will draw. It may raise the flag again.
- Of the ways to go along that are left, it takes the best, or the shortest if it expects no star.
- If it would have ended the game had you only flagged the height, or if it can't go along, it answers just as it would have then. So insisting never brings the end of a game about. A last play only counts as going along if its flag is at your height.
- Choosing for both seats on deals 1 to 1,000, it earns three stars on 939, 855, 744, 718 and 656 of them, from Millbrook to Lantern Sound. A test requires at least 881, 785, 695, 635 and 590.

### What the page shows

These rules are proved.

- What's worked out for Build it and Hang it comes true: the flag, and the height, gap or step. It's a warning exactly when your tower would fall.
- What the game tells the page is the same whatever Wren holds. Wren's last cards and its plans are only given out once the game is over, and the compiler refuses a view that asks to see the game from Wren's side.

These are only tested.

- You can play by pointer, touch or keys. The keys 1 to 4 pick a card, B builds it and H hangs it. F and then a number sets your flag, F twice has it follow the card, and I works the Insist switch.
- No button in mid-game loses your game or tips your tower when Enter or Space lands on it more than once. The verdict's buttons wait half a second, so that a double click starts no new game.
- New game offers five crossings, and takes a deal number from 1 to 9999, so that a friend can play the same cards.
- A chart shows which cards you haven't seen. Each tower's gauge lists its flags so far, and one that you insisted on is listed as "5!".
- After you insist, the page says that Wren went along, or that it couldn't. Of a flag that's lowered in mid-game, it only says that Wren has no plan yet.
- After the game, Wren names the cards that it meant to hang and build for each flag, and they do lead to it. Otherwise it says that it meant to stay put, or that it had no plan. It also says when it went along.
- A flag flies behind its tower, or is furled on the mast if counterweights are in its way. A play that would tip your tower is previewed with a warning sign.
- While the game goes on, no flag, line, sign or builder covers a played weight's number, and on a phone the tower hides none.
- At 360 by 640, the bridge, your cards, your flag's setting, the Insist switch, both buttons and the row that gives the gap are in sight together. The towers' gauges are just below them.
- An earned star is solid, and the rest are hollow. In high contrast each bar shows against its limits, and the chart inverts your cards, boxes the unseen ones and strikes out the played ones.

### Saves

These rules are proved.

- Saving a play, yours or Wren's, adds just that play and its flag to the saved game. One that's refused changes nothing.
- Your best stars at a crossing change only when a game there ends with more. A deal that you replay counts too, though you've seen Wren's cards by then.
- A save that holds an illegal play resumes from just before it.

These are only tested.

- The browser keeps your game, with every flag and the setting of your last play, and your best stars. Two tabs can share a game, and Wren still plays only once.
- An old save that has no flags opens as the same game, with its flags where the cards pointed. Wren says of those only that they followed its cards, and they may be out of its reach.
- If a save can't be read, or has a card's figures or the deal's number out of range, you get a new game with no best stars. The page says so in place of its first hint, until your first play or a new game. No other save gets a notice, so one with an illegal play opens without a word, and keeps its stars.

## Limits

- Keeping a safe play counts only the cards that Wren kept, and the gap as it then stands. Your next girder may leave no room for the one that it counted on.
- For a plan of its own, Wren may risk a fall by keeping no safe play.
- Deals stay as they're shuffled, so a few can't earn three stars however you play. Of deals 1 to 200 at each crossing, that's 4 in the 1,000.
- Wren's cards are only hidden from a fair player. The deal's number fixes them all, and once the deck is empty, the chart's four unseen cards are Wren's.
- A save that's been edited by hand is only checked for legal plays. It can claim any best stars, and give Wren plays and flags that it wouldn't choose. Wren names no plan for a flag that it had none for. If it tips needlessly in such a save, the verdict still says that it had no safe play.
- A build that has no Insist switch can't read a save in which you insisted. It would start afresh, with no best stars.
- Stet's pages are experimental, and this one has only been tried in Chromium, with touch and high contrast emulated. Nobody has listened to the sound, and the animations have only been seen in still pictures.

## How far the checks go

The proofs stop at these points.

- No claim says what a view draws, so a right figure could still be shown wrongly, or for the other tower.
- No claim says that Wren plays well. The rule about keeping a plan takes Wren's reckoning as it is.
- A proof says nothing about code that panics or never ends. Wren's planning is proved to end, and adding a play is proved not to panic, short of running out of stack or memory. Drawing the page and recalling Wren's plans aren't.
- The claims about a save cover the methods of `Progress`. Its fields are public, and nothing proves that the page changes it in no other way, or that a view doesn't make up a save to look ahead.
- The claims in app.stet, such as that the page asks before you tip your tower, rely on Stet's experimental model of a page.

Most tests play the page and read back what it says. These go further.

- session.tests plays whole games at every crossing, and checks the page's figures against a plain model.
- partner.tests and going_along.tests check Wren against the plain search in model.tests, and insist on every height on every turn of 100 games. In 500 more without insisting, Wren's plays, flags and plans are held to a recording.
- secrecy.tests compares all that the page says for two deals that look alike from your seat, on every turn while there's a deck. It compares the drawing and the labels on two turns, by a list of attributes.
- weights.tests measures 40 crowded games at 360 by 640 and at 1280 by 720, with each card picked, and lays out 5,000.
- test/high-contrast.mjs reads the stars, the chart and the bars off the screen, in dark and light themes.

## The code

It's all in site/src. To learn how Wren plays, start at the top of partner.stet.

| Part | Files |
|-|-|
| The rules | cards, half, join, crossings, game, reach and outlook have the game itself. |
| Wren | partner has its order of preference, options lists its plays, and going_along answers you when you insist. forecast and plans score a play and find its plan, and debrief recalls those. |
| Wren's proofs | terms has the words that its claims use, and promises has what's proved of a whole game. |
| The state | progress is what's saved, and session changes it. |
| The river | scene, scenery, bridge, shapes, drive and finale draw it. frame and layout say where things go, and outlines has the shapes that they keep apart. |
| The rest of the page | app puts together gauges, status, hand, flags, choices, tracker, outcome, chooser, help, keys, sound and words. |

A file's tests are beside it, and saves.tests has those of saves. helpers.tests has what they share, such as the notation for plays.

The page uses Stet's look, dialogs, shortcuts and icons. It leaves out extra/data_table, because the chart of cards is a fixed grid with headings on two sides, and sorting it or folding its rows into cards would spoil it. It also leaves out toasts and tooltips, because Wren's last play and the effect of yours have to stay in sight while you think, on a touch screen too. Your flag's setting is the browser's own radio buttons and not a menu, so that all the marks show at once, and Insist is the browser's own switch.
