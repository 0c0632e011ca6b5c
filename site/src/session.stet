// The page's state: the saved game, the card and the signal for your next play, and the partner's
// turn.
import storage
import widgets/dialog
import ./cards { Card }
import ./crossings { Crossing }
import ./half { Play, Signal, Use }
import ./progress { DealNumber, Progress, deal_count }
import ./sound { announce_play }
import ./words { number }

const thinking_time = 1200ms

live saved = storage.slot("progress", Progress {}, on.outside_change: @unsaved_change = none)
var picked: Card? = none

// Your change to `next_signal`, if you've made one this turn. It's only saved with a play, so until
// then Wren can't see it. It's dropped if another tab makes that play, or starts a new game.
var unsaved_change: Signal? = none

pub live current = @saved.value
pub live game = @current.game()
pub live seat = @game.your_seat()
pub live is_your_turn = @game.to_play() == :you

// A play or a new game replaces a save that can't be read, or else tries to and fails.
pub live has_lost_save = @saved.is_unreadable and not @saved.has_failed

// Another tab may have played the card that was picked up here.
pub live selected = if @game.ending() is none {
  @seat.hand.first_where(card => card == @picked)
} else {
  none
}

// What your next play will do with your flag. Unless you change it, that's what your last play did,
// but without insisting.
pub live next_signal: Signal = @unsaved_change
  else (@seat.own.pieces.last()?.play.signal else :follow_card).with_insistence(false)

pub live is_insisting = @next_signal is :insist(_)
pub live can_insist = @is_your_turn and @next_signal is :fly(_) | :insist(_)

pub fn start(crossing: Crossing, deal_number: DealNumber) {
  if @has_lost_save { overwrite_lost_save(crossing) }
  @saved.change(it => it.start(crossing, deal_number))
  (@picked, @unsaved_change) = (none, none)
  Window.focus("hand")
}

// A slot only writes a value that differs from the one that it holds, even with `set`, and over
// unreadable text it holds its default, Millbrook's deal 1. So starting that very deal would leave
// the text in place, and the notice with it. Saving any other deal first gets rid of them.
fn overwrite_lost_save(crossing: Crossing) {
  any_deal_but_the_first = deal_count
  @saved.change(it => it.start(crossing, any_deal_but_the_first))
}

pub fn deal_afresh(crossing: Crossing) { start(crossing, 1 + Random.below(deal_count)) }

pub fn pick_up(card: Card) { @picked = card }

// The Insist switch stays as it is, unless this signal has no height to insist on.
pub fn set_signal(signal: Signal) {
  if @is_your_turn { @unsaved_change = signal.with_insistence(@is_insisting) }
}

pub fn toggle_insisting() {
  if @can_insist {
    @unsaved_change = @next_signal.with_insistence(not @is_insisting)
  }
}

pub action play_selected(use: Use) {
  skip if running

  card = @selected else return
  play = Play { card, use, signal: @next_signal }
  if not @is_your_turn or not @seat.allows(play) { return }

  // Another tab may move the game on while the question is open, and then the answer is stale.
  seen = copy @current
  if @seat.own.would_tip(play) and not await confirm_tipping(play) { return }
  @saved.change(it => if it == seen { it.add_your_play(play) })
  announce_play(@game, :you)
  (@picked, @unsaved_change) = (none, none)
  if @game.ending() is none { Window.focus("hand") }
}

fn confirm_tipping(play: Play) -> Bool {
  load = @seat.own.tip.after(play).load
  await dialog.confirm(
    "This will tip your tower",
    detail: "Its load would be {number(load)}, and it can only take {@seat.own.limit} either way.",
    accept: "Let it fall",
    decline: "Think again",
    is_destructive: true,
  )
}

task partners_turn {
  run while @game.to_play() == :partner
  restart on @current

  await sleep(thinking_time)
  @saved.change(it => it.add_partners_play())
  announce_play(@game, :partner)
}
