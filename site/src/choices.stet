// The two things that can be done with the card that's picked up, and what each would lead to.
import ./game { Misfit, Seat }
import ./half { Play, Use }
import ./outlook { outlook }
import ./session
import ./words { flag_text, number, term }

pub view Choices() {
  <div class="choices side-you">
    <Choice use={:build} title="Build it" summary="Extend your half toward Wren's."/>
    <Choice use={:hang} title="Hang it" summary="Make it a counterweight behind your tower."/>
  </div>
}

view Choice(use: Use, title: Str, summary: Str) {
  live play = session.selected.map(card => Play { card, use, signal: session.next_signal })
  live is_allowed = @play is some(play) and session.seat.allows(play)
  live would_tip = @play is some(play) and outlook(session.seat, play) == :tips

  <button
    class="plain choice"
    class.tips={@would_tip}
    aria-label={title}
    aria-describedby="outlook-{use.name}"
    disabled={not @is_allowed or not session.is_your_turn}
    on.click={session.play_selected(use)}
  >
    <b>{title}</b>
    <span id="outlook-{use.name}">
      if @play is some(play) { {outlook_text(session.seat, play)} } else { {summary} }
    </span>
  </button>
}

table misfit_text(reason: Misfit) -> Str {
  :too_long => "It's longer than the gap."
  :too_high => "It would climb above height 9."
  :too_low  => "It would dip below height 1."
}

fn outlook_text(seat: Seat, play: Play) -> Text {
  (now, next) = (seat.own.tip, seat.own.tip.after(play))
  sum =
    "Load {number(now.load)} {term(play.card.weight, now.distance_of(play))} = {number(next.load)}"
  verb = if play.signal is :insist(_) { "insist on" } else { "flag" }
  flagging = "{verb} {flag_text(now.flag_of(play))}"
  match outlook(seat, play) {
    :refused(reason) => misfit_text(reason)
    :tips => "Your tower would tip! You'd {flagging}.\n{sum}"
    :stays(height) => "Stay at height {height}, and {flagging}.\n{sum}"
    :extends(height, gap) => "End at height {height}, with a gap of {gap}, and {flagging}.\n{sum}"
    :joins(step) if step > 0 => "Join the bridge, with a step of {step}, and {flagging}.\n{sum}"
    :joins(_) => "Join the bridge, dead level, and {flagging}!\n{sum}"
  }
}
