// Which lesson comes next, by what's in her notebook.
import ./lesson { Lesson, course }
import ./notebook { Notebook }
import ./skill { Skill, Slip, Way }

const most_near_misses_in_a_row = 2

pub const all_slips: List<Slip> =
  Way.all.flat_map(way => Skill.all.map(skill => Slip { skill, way }))

pub fn next_lesson(notebook: Notebook) -> Lesson {
  // A near miss is always for a slip that she has made, and no other such slip comes before it.
  claim if result is :near_miss(chosen) {
    notebook.urgency(chosen) > 0 and every other: Slip {
      notebook.urgency(other) == 0 or not comes_before(notebook, other, chosen)
    }
  }

  // She gets a new pattern exactly when there's nothing to work on, or she's due a change.
  claim (result is :fresh(_))
    == (notebook.near_misses_in_a_row >= 2 or every slip: Slip { notebook.urgency(slip) == 0 })

  if notebook.near_misses_in_a_row < most_near_misses_in_a_row {
    slips = all_slips.filter(slip => notebook.urgency(slip) > 0)
    if slips.min_by(slip => rank(notebook, slip)) is some(chosen) {
      prove every other in slips { not comes_before(notebook, other, chosen) }
      return :near_miss(chosen)
    }
  }

  :fresh(course[Int(notebook.fresh_count) % course.size])
}

// The first near miss after a new pattern goes by urgency and then waiting, and the second by
// waiting and then urgency. The lowest rank comes first.
fn rank(notebook: Notebook, slip: Slip) -> (Int, Int, Bool, Int) {
  (urgency, wait) = (notebook.urgency(slip), notebook.slips_drilled_since(slip))
  (first, second) = if notebook.near_misses_in_a_row == 0 {
    (urgency, wait)
  } else {
    (wait, urgency)
  }

  (-first, -second, slip.way == :missed, Int(slip.skill))
}

// Rule 4's order, which `rank` has to follow.
spec fn comes_before(notebook: Notebook, one: Slip, other: Slip) -> Bool {
  if notebook.urgency(one) != notebook.urgency(other)
      and (notebook.near_misses_in_a_row == 0
        or notebook.slips_drilled_since(one) == notebook.slips_drilled_since(other)) {
    return notebook.urgency(one) > notebook.urgency(other)
  }

  if notebook.slips_drilled_since(one) != notebook.slips_drilled_since(other) {
    return notebook.slips_drilled_since(one) > notebook.slips_drilled_since(other)
  }

  if one.way != other.way { one.way == :imagined } else { Int(one.skill) < Int(other.skill) }
}
