// What's put away when a pattern is finished, or another takes its place.
import ./display
import ./hand
import ./trial
import ./workshop

// This also hears when another tab finishes the pattern or moves on.
task follow_pattern {
  restart on workshop.plan, workshop.is_finished

  reset_unsaved_state()
}

// Starting over on the first pattern leaves the plan as it was, so the task wouldn't hear of it.
pub fn start_over() {
  workshop.erase_work()
  reset_unsaved_state()
}

// She keeps her tool, unless it's one that this pattern doesn't have.
fn reset_unsaved_state() {
  hand.drop_pins()
  hand.drop_aim()
  if hand.sketch.tool == :glide and not workshop.counts_glides { hand.pick_up(:mirror) }
  trial.clear()
  display.forget_choices()
}
