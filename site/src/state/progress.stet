// What's kept in the browser. The pattern and the verdicts are worked out again from this.
import json { Json }
import ../making/puzzle { Plan }
import ../rules/mark { Mark }
import ../rules/point { Point, cell }

// Everyone begins with the same cobalt rosettes.
const first_plan = Plan { lesson: :fresh(:p4m), seed: 36 }

// The saved text could have been edited by hand, and the judge's sums mustn't overflow.
type SavedMark = Mark where is_near_board(it)

pub type Progress { pub readonly plan: Plan = first_plan, pub readonly marks: List<SavedMark> = [] }
pub Progress is Json

pub fn Progress.new() -> Progress { Progress {} }

// Each change names the pattern that it's for, since another tab may have moved on to the next.
pub fn Progress.add_mark(edit self, plan: Plan, mark: Mark) {
  saved = SavedMark(mark)
  if plan == @plan and not @marks.has(saved) { @marks.push(saved) }
}

fn is_near_board(mark: Mark) -> Bool {
  match mark {
    :mirror(place, _) | :turn(place, _) => is_near(place)
    :repeat(patch) => is_near(patch.corner) and is_near(patch.across) and is_near(patch.down)
  }
}

fn is_near(place: Point) -> Bool {
  -10 * cell <= place.x <= 10 * cell and -10 * cell <= place.y <= 10 * cell
}
