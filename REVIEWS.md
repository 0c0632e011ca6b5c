# Reviews

## 2027-01-08, at fe070fe

A card is written as length/weight/rise. The number after it is your flag, and "!" means that you insist.

### What was tried

- In Chromium: 60 whole games at all five crossings, with insisting and reloads. Loads and falls were checked against sums worked out separately, and saves and marks against the rules run outside the page. No proved rule broke.
- Outside the page: about 70,000 games. Wren never tipped needlessly, passed up three stars that it could take at once, or lacked a plan for a flag. README.md's counts of its wins are right.
- Two tabs, one of them at the question about tipping; a double click; a reload while Wren thinks; full storage; saves that were edited or cut short; odd deal numbers; unfinished F keys; and the layout at 360 by 640 through 25 games.
- Not tried: a real phone, a screen reader, other browsers, or the sound.

### Bugs, worst first

1. **Going along, Wren can pick the one play that leads to a fall, when another is just as good a way to your height.**
   - Input: Lantern Sound, deal 405. Hang 2/3/−1 6!, hang 1/2/−2 6!, build 2/4/+1 4!, hang 3/3/+1 5!, build 2/1/−2 4, hang 2/3/+2 5!, and build 2/2/0 following the card.
   - Right: the ticket asks for Wren's "best play toward that height". At your last 5!, Wren is already at 5 with a load of 1, and holds 4/4/+2, 4/3/−2, 4/2/0 and 3/4/−2. Hanging any of them keeps it at 5, and every one but 4/2/0 leaves it a safe play for its last turn. If you only flag 5, it hangs 4/4/+2 and the game earns two stars, so it could have done that and flagged 5.
   - Seen: it hangs 4/2/0, after which each card that it kept would tip its tower, built or hung. Its tower then falls, with a load of 23, and there are no stars.
   - It's rare. In 19 of 126,048 answers to insisting, Wren kept no safe play though another way of going along would have kept one.

2. **A flag at 9 hides a counterweight, and its number takes the weight's place.**
   - Input: Frost Narrows, deal 2, at 360 by 640. Hang 1/1/−1 9, hang 1/1/+2 9, hang 1/3/0 9.
   - Right: the hook at distance 1 shows weights of 1, 1 and 3, as the gauge's sum does. The owner has twice asked that a girder's weight not be hidden.
   - Seen: the flag covers the 3 and part of the second 1, so the hook reads 1, 1, 9. At 1280 by 720 it covers enough of the 3 that it can't be read. The load is right.

3. **README.md says that a deal can't be won, but it can.** The fault is in the words, and the next commit corrects them.
   - Input: Lantern Sound, deal 115. Hang 4/3/−2 6!, build 3/2/−1 5!, and then, following the card, hang 1/2/−2, hang 2/1/−2, build 1/2/+1, hang 1/1/−1, build 2/3/+2.
   - README.md: this deal "can't earn any" stars, and 6 of the first 1,000 can't earn three.
   - Seen: three stars. A search finds three stars in all but 4 of those deals: Heron Reach 89, Ember Gorge 87 and 173, and Frost Narrows 89.

### Known gaps, for the owner to decide

- **Wren often can't go along.** The ticket's only exception is a play that ends the game, but Wren also refuses a height that's out of its reach, so as not to bluff. At Frost Narrows, deal 2, hang 1/1/−1 9! shows it. In the games above, where at least a third of the heights were picked at random, it refused 38% of the time. Should it head toward such a height anyway?
- **A save that can't be read loses the game and all best stars, without a word.** That was seen with a save cut short, and with one that insists, opened in the build from before insisting, as after a rollback. The old text is kept under `progress.unread`, but the page never offers it back. Should the player be told?

## 2027-01-08, a second look, at 46c6a07

Cards are written as above, and every flag of yours follows its card. The code hasn't changed since the review above, so its bugs 1 and 2 are still open.

### What was tried

- In Chromium: high contrast, the accessibility tree, the notes that are sounded, and Mute; windows from 320 to 2560 wide, with tablets and phones on their side; and double clicks and taps wherever a dialog's button lies over Build it or Hang it, none of which made a play.
- Blocked and cleared storage, Back to a cached page after another tab has played, a frozen tab, a new game in another tab while Wren thinks, and Wren ending the game under an open dialog. Nothing was lost that the player wasn't warned of or hadn't cleared.
- What's painted over each weight's number, in 200 games at both 360 by 640 and 1280 by 720, with each card picked in turn. No flag's line crossed one.
- Outside the page: about 120,000 games without insisting, looking at how Wren gives up and falls. In the 50,000 that were checked for it, Wren never closed the gap for no stars while it could play on, or ended a game with fewer stars than another play would have earned at once.
- Not tried: a real phone, a real screen reader, other browsers, or listening to the sound. High contrast and touch were emulated.

### Bugs, worst first

1. **In high contrast, a result shows three stars whatever it earned.**
   - Input: turn on forced colors, as a Windows contrast theme does. Play the ticket's case 6 (Frost Narrows, deal 21) without insisting, which earns one star, and then open New game.
   - Right: one star of three in the verdict and beside Frost Narrows, and none beside the crossings that haven't been played. The grade is the point of the game, and the flag's setting is already styled for this mode.
   - Seen: "A daring leap ★★★", with all three stars alike, and ★★★ beside all five crossings. The chart of cards also draws "Yours" just like "Deck or Wren". The saved stars are right.

2. **The warning sign hides the weight of Wren's last girder, and on a phone a builder hides part of their own.**
   - Input: Millbrook, deal 17. Build 1/1/+2, build 4/1/+1, and then pick 4/3/−2.
   - Right: Wren's second girder shows its weight of 3. The ticket says of that number that it "should stay clear", though it only names the flag's line.
   - Seen: the sign covers the whole 3 at 360 by 640, and most of it at 1280 by 720, for as long as that card is picked. The loads are right.
   - Also: at Lantern Sound, deal 7, at 360 by 640, hang 3/2/−1, build 4/4/+2, hang 3/4/−2, hang 4/2/0 and build 1/2/−2. Your builder stands on that girder's 2, and covers about half of it, with no card picked.

### Known gaps, for the owner to decide

README.md says that no claim covers how well Wren plays, or when it lowers its flag. Both of these were seen on the page, and counted in games where your plays were safe but random.

- **Wren can play into a fall when you haven't insisted, too.** At Lantern Sound, deal 2208, build 2/1/−2, hang 2/3/−1, build 1/1/+2, build 3/2/−1, hang 4/1/+1 and hang 3/3/+1. On its fifth turn Wren builds 3/1/0, which leaves no safe play among the cards that it keeps, and on its sixth it falls. Four other plays would have kept a safe one, and after building 4/4/−1, two stars could still be earned. In 49,995 games, 47 of Wren's 262 falls were like this, though only 2 cost a star. Should it always keep a safe play when it can?
- **Wren can throw away its hope, and then say that it sees no way to meet.** At Heron Reach, deal 99, build 3/3/+1. Wren hangs 2/4/+1, its only card that climbs, and lowers its flag on its first turn. By its own reckoning, four of its other seven plays kept a chance of a star at height 4. That was 77 of 17,009 lowered flags. Should it prefer any hope to none?
