// How much the family tips, all along the walk.
import ../rules/tips { Tip }
import ../state

pub view TipChoice() {
  <div class="tipping">
    <span id="tip-label">"Tip on food and drink"</span>
    <div class="segmented" role="group" aria-labelledby="tip-label">
      for tip in Tip.all {
        <button
          aria-pressed={state.trip.tip == tip}
          on.click={state.change(trip => trip.tip = tip)}
        >
          {tip.label}
        </button>
      }
    </div>
    <small class="muted">"Each walker's tip is rounded up to ten cents on each bill."</small>
  </div>
}
