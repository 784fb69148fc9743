// Once she has finished and the tools have gone, this chooses which of her marks spread.
import ../board/spread { Spread }
import ../state/display
import ../state/hand
import ../state/workshop

pub view SpreadChoice() {
  <div class="spread">
    <span id="spread-label">"Spread"</span>
    <div class="segmented" role="group" aria-labelledby="spread-label">
      for choice in Spread.all.filter(kind => kind != :glides or workshop.counts_glides) {
        <button aria-pressed={display.spread == choice} on.click={display.choose_spread(choice)}>
          {choice.label}
        </button>
      }
    </div>
  </div>
}
