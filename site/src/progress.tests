import ./cards { Card }
import ./partner { choose }

fn play_a_round(edit progress: Progress) {
  progress.add_your_play(choose(progress.game().seat(:you)) else panic("your hand is empty"))
  progress.add_partners_play()
}

test "the partner plays once, and only after you" {
  var progress = Progress {}
  progress.add_partners_play()
  expect progress.plays.is_empty()
  play_a_round(edit progress)
  progress.add_partners_play()
  expect progress.plays.size == 2
}

test "stars are kept for the crossing that earned them" {
  var progress = Progress {}
  while progress.game().ending() is none { play_a_round(edit progress) }

  progress.start(:heron, 2)
  expect progress.game().turns_taken() == 0
  expect (progress.stars_at(:millbrook), progress.stars_at(:heron)) == (3, 0)
}

test "a saved play that breaks the rules is dropped, and the game goes on" {
  forged = Play { card: Card { length: 4, weight: 1, rise: 0 }, use: :build }
  var progress = Progress { plays: [forged] }
  expect progress.game().turns_taken() == 0
  play_a_round(edit progress)
  expect progress.game().turns_taken() == 2 and not progress.plays.has(forged)
}
