// Which of her marks show on the board, and which spread to every repeat.
import ../board/spread as spreading { Spread, spread_for }
import ./hand
import ./trial
import ./workshop

// She can hide her marks to get a clear look at the tiles.
pub var shows_marks = true

// Once she has finished, she can choose which of her marks spread.
var chosen_spread: Spread? = none

live has_repeat = not workshop.round.missed().any(answer => answer is :repeat(_))

// Until she chooses, it's the kind in her hand. Nothing spreads before she has found the smallest
// repeat, as that would give it away.
pub live spread: Spread? = if @chosen_spread is none and @has_repeat {
  spread_for(hand.sketch.tool)
} else {
  @chosen_spread
}

pub fn toggle_marks() { @shows_marks = not @shows_marks }

// Her marks are hidden under the copy and on the twin, so this puts those away.
pub fn choose_spread(choice: Spread) {
  trial.clear()
  @chosen_spread = choice
}

pub fn forget_choices() {
  @shows_marks = true
  @chosen_spread = none
}
