// The mark that's being tested with the transparent copy.
import ../board/sketch { Tool }
import ../board/tracing
import ../rules/mark { Mark }
import ../rules/round { Round }
import ./workshop

const travel_time = 1400.0
const rest_time = 900ms

// A mark may be new, or made a second time, or picked from a list to look at.
pub type Occasion = new | repeated | review

pub data Trial { mark: Mark, occasion: Occasion }

pub var current: Trial? = none

// The tool that she last aimed between the grid's directions, which left no mark to test.
pub var refused: Tool? = none

// How far the copy has moved, in percent.
pub var progress = 0.0

pub var is_copy_shown = false

// The verdict is held back until the copy first lands.
pub var has_landed = false

// Once she has finished a near miss, she can put its twin on the board in its place.
pub var shows_twin = false

pub live wall = if @shows_twin and workshop.revealed_trick is some(trick) {
  trick.twin()
} else {
  workshop.puzzle.pattern
}

// It stays on the board if it doesn't fit, or if she has moved it by hand.
pub live is_copy_left = @is_copy_shown and not play.running

pub live tested_mark = @current?.mark
pub live mismatch = if @tested_mark is some(mark) { tracing.mismatch(mark, @wall) } else { none }

pub live clashes = if @is_copy_shown and @progress == 100.0 {
  @mismatch?.clashes else []
} else {
  []
}

// A new mark is saved at once, but the score and the lists don't give its verdict away.
pub live settled = if not @has_landed and @current?.occasion == :new {
  Round.replay(workshop.survey, workshop.marks.filter(mark => mark != @tested_mark))
} else {
  workshop.round
}

pub fn submit(mark: Mark) {
  occasion = if workshop.marks.has(mark) { Occasion.repeated } else { :new }
  workshop.submit(mark)
  play(Trial { mark, occasion })
}

pub fn refuse(tool: Tool) {
  clear()
  @refused = tool
}

pub fn review(mark: Mark, on_twin: Bool = false) {
  @shows_twin = on_twin

  // On a phone, the review's lists are a long way below the board.
  Window.scroll_into_view("board")
  play(Trial { mark, occasion: :review })
}

action play(trial: Trial) {
  restart if running

  (@current, @progress, @is_copy_shown, @has_landed) = (trial, 0.0, true, false)
  @refused = none
  show_card()
  if not Window.matches_media("(prefers-reduced-motion: reduce)") {
    start = await Window.next_frame()
    while @progress < 100.0 {
      now = await Window.next_frame()
      @progress = min(100.0 * (now - start) / travel_time, 100.0)
    }
  }

  (@progress, @has_landed) = (100.0, true)

  // A copy that doesn't fit stays on the board, so that she can see why.
  if @mismatch is none {
    await sleep(rest_time)
    @is_copy_shown = false
  }
}

pub fn move_by_hand(percent: F64) {
  play.stop()
  (@progress, @is_copy_shown, @has_landed) = (percent, true, true)
}

pub fn lift_copy() {
  play.stop()
  (@progress, @is_copy_shown, @has_landed) = (100.0, false, true)
}

pub fn clear() {
  lift_copy()
  @current = none
  @refused = none
  @shows_twin = false
  show_card()
}

// On a phone it's the panel that scrolls, and on a laptop its notes. Neither moves the board.
fn show_card() {
  Window.scroll("panel", 0, 0)
  Window.scroll("notes", 0, 0)
}
