# Reviews

## 2027-01-08, at fe070fe

A card is written as length/weight/rise. The number after it is your flag, and "!" means that you insist.

### What was tried

- In Chromium: 60 whole games at all five crossings, with insisting and reloads. Loads and falls were checked against sums worked out separately, and saves and marks against the rules run outside the page. No proved rule broke.
- Outside the page: about 70,000 games. Wren never tipped needlessly, passed up three stars that it could take at once, or lacked a plan for a flag. README.md's counts of its wins are right.
- Two tabs, one of them at the question about tipping; a double click; a reload while Wren thinks; full storage; saves that were edited or cut short; odd deal numbers; unfinished F keys; and the layout at 360 by 640 through 25 games.
- Not tried: a real phone, a screen reader, other browsers, or the sound.

### Bugs, worst first

1. **Going along, Wren can pick the one play that leads to a fall, when another is just as good a way to your height.**
   - Input: Lantern Sound, deal 405. Hang 2/3/−1 6!, hang 1/2/−2 6!, build 2/4/+1 4!, hang 3/3/+1 5!, build 2/1/−2 4, hang 2/3/+2 5!, and build 2/2/0 following the card.
   - Right: the ticket asks for Wren's "best play toward that height". At your last 5!, Wren is already at 5 with a load of 1, and holds 4/4/+2, 4/3/−2, 4/2/0 and 3/4/−2. Hanging any of them keeps it at 5, and every one but 4/2/0 leaves it a safe play for its last turn. If you only flag 5, it hangs 4/4/+2 and the game earns two stars, so it could have done that and flagged 5.
   - Seen: it hangs 4/2/0, after which each card that it kept would tip its tower, built or hung. Its tower then falls, with a load of 23, and there are no stars.
   - It's rare. In 19 of 126,048 answers to insisting, Wren kept no safe play though another way of going along would have kept one.

2. **A flag at 9 hides a counterweight, and its number takes the weight's place.**
   - Input: Frost Narrows, deal 2, at 360 by 640. Hang 1/1/−1 9, hang 1/1/+2 9, hang 1/3/0 9.
   - Right: the hook at distance 1 shows weights of 1, 1 and 3, as the gauge's sum does. The owner has twice asked that a girder's weight not be hidden.
   - Seen: the flag covers the 3 and part of the second 1, so the hook reads 1, 1, 9. At 1280 by 720 it covers enough of the 3 that it can't be read. The load is right.

3. **README.md says that a deal can't be won, but it can.** The fault is in the words, and the next commit corrects them.
   - Input: Lantern Sound, deal 115. Hang 4/3/−2 6!, build 3/2/−1 5!, and then, following the card, hang 1/2/−2, hang 2/1/−2, build 1/2/+1, hang 1/1/−1, build 2/3/+2.
   - README.md: this deal "can't earn any" stars, and 6 of the first 1,000 can't earn three.
   - Seen: three stars. A search finds three stars in all but 4 of those deals: Heron Reach 89, Ember Gorge 87 and 173, and Frost Narrows 89.

### Known gaps, for the owner to decide

- **Wren often can't go along.** The ticket's only exception is a play that ends the game, but Wren also refuses a height that's out of its reach, so as not to bluff. At Frost Narrows, deal 2, hang 1/1/−1 9! shows it. In the games above, where at least a third of the heights were picked at random, it refused 38% of the time. Should it head toward such a height anyway?
- **A save that can't be read loses the game and all best stars, without a word.** That was seen with a save cut short, and with one that insists, opened in the build from before insisting, as after a rollback. The old text is kept under `progress.unread`, but the page never offers it back. Should the player be told?
