// The page's state: the saved game, the card that's picked up, and the partner's turn.
import storage
import widgets/dialog
import ./cards { Card }
import ./crossings { Crossing }
import ./half { Play, Use }
import ./progress { DealNumber, Progress, deal_count }
import ./sound { announce_play }
import ./words { number }

const thinking_time = 1200ms

live saved = storage.slot("progress", Progress {})
var picked: Card? = none

pub live current = @saved.value
pub live game = @current.game()
pub live seat = @game.your_seat()
pub live is_your_turn = @game.to_play() == :you

// Another tab may have played the card that was picked up here.
pub live selected = if @game.ending() is none {
  @seat.hand.first_where(card => card == @picked)
} else {
  none
}

pub fn start(crossing: Crossing, deal_number: DealNumber) {
  @saved.change(it => it.start(crossing, deal_number))
  @picked = none
  Window.focus("hand")
}

pub fn deal_afresh(crossing: Crossing) { start(crossing, 1 + Random.below(deal_count)) }

pub fn pick_up(card: Card) { @picked = card }

pub action play_selected(use: Use) {
  skip if running

  card = @selected else return
  play = Play { card, use }
  if not @is_your_turn or not @seat.allows(play) { return }

  // Another tab may move the game on while the question is open, and then the answer is stale.
  seen = copy @current
  if @seat.own.would_tip(play) and not await confirm_tipping(play) { return }
  @saved.change(it => if it == seen { it.add_your_play(play) })
  announce_play(@game, :you)
  @picked = none
  if @game.ending() is none { Window.focus("hand") }
}

fn confirm_tipping(play: Play) -> Bool {
  load = @seat.own.tip.after(play).load
  await dialog.confirm(
    "This will tip your tower",
    detail: "Its load would be {number(load)}, and it can only take {@seat.own.limit} either way.",
    accept: "Let it fall",
    decline: "Think again",
    is_destructive: true,
  )
}

task partners_turn {
  run while @game.to_play() == :partner
  restart on @current

  await sleep(thinking_time)
  @saved.change(it => it.add_partners_play())
  announce_play(@game, :partner)
}
