// The setting for the flag that goes with your next play, and the switch to insist on it.
import ./half { Signal, highest_height, lowest_height }
import ./reach { heights_within_reach }
import ./session

pub view FlagSetting() {
  <div class="flag-setting side-you"><Settings/><InsistSwitch/></div>
}

view Settings() {
  live reach = heights_within_reach(session.seat)

  <div class="settings" role="radiogroup" aria-labelledby="flag-title">
    <p class="caption">
      <b id="flag-title">"Your next flag"</b>
      <span>
        <span aria-hidden="true">"▲ "</span><span id="in-reach">"Within your reach"</span>
      </span>
    </p>
    <Setting signal={:follow_card} label="Follow the card">"Follow the card"</Setting>
    for height in lowest_height..=highest_height {
      <Setting signal={:fly(height)} label="Flag {height}" is_in_reach={@reach.has(height)}>
        "{height}"
      </Setting>
    }
  </div>
}

view Setting(signal: Signal, label: Str, children: view(), is_in_reach: Bool = false) {
  <label class="setting" class.in-reach={is_in_reach}>
    <input
      type="radio"
      name="flag"
      aria-label={label}
      aria-describedby={if is_in_reach { "in-reach" } else { none }}
      checked={session.next_signal.with_insistence(false) == signal}
      disabled={not session.is_your_turn}
      on.change={session.set_signal(signal)}
    />
    <span class="words" aria-hidden="true">children()</span>
    if is_in_reach { <span class="reach-mark" aria-hidden="true">"▲"</span> }
  </label>
}

view InsistSwitch() {
  <label class="insist">
    "Insist"
    <input
      type="checkbox"
      role="switch"
      checked={session.is_insisting}
      disabled={not session.can_insist}
      on.change={session.toggle_insisting()}
    />
  </label>
}
