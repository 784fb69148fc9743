// What's kept in the browser. The pattern and the verdicts are worked out again from this.
import json { Json }
import ../making/plan { Plan, newest_edition }
import ../rules/choosing { next_lesson }
import ../rules/lesson { Lesson }
import ../rules/mark { Mark }
import ../rules/notebook { Notebook }
import ../rules/point { Point, cell }
import ../rules/round { Round }
import ../rules/survey { Survey }
import ../rules/wallpaper { Wallpaper }

// Everyone begins with the same cobalt rosettes.
const first_lesson = Lesson.fresh(:p4m)
const first_seed = 36

// The saved text could have been edited by hand, and the judge's sums mustn't overflow.
type SavedMark = Mark where is_near_board(it)

// Her best work in one family of patterns.
pub data Sample { plan: Plan, percent: u8, is_flawless: Bool }
pub Sample is Json

pub type Progress {
  // Work that was saved with no plan is from the first edition.
  pub readonly plan: Plan = Plan.of_edition(1, first_lesson, first_seed),
  pub readonly number: u32 = 1,
  pub readonly marks: List<SavedMark> = [],
  pub readonly is_finished: Bool = false,
  pub readonly notebook: Notebook = Notebook(),
  pub readonly samples: Map<Wallpaper, Sample> = Map(),
}

pub Progress is Json

pub fn Progress.new() -> Progress {
  claim result.plan.counts_glides()

  Progress { plan: Plan.newest(first_lesson, first_seed) }
}

// Each change names the pattern that it's for, since another tab may have moved on to the next.
pub fn Progress.add_mark(edit self, plan: Plan, mark: Mark) {
  // Nothing can be marked once the answers have been shown.
  claim if old @is_finished { identical(self, old self) }

  // A mark goes only on the pattern that it was made on, and only once.
  claim if plan != old @plan or (old @marks).any(saved => saved == mark) {
    identical(self, old self)
  }

  claim if plan == old @plan and not old @is_finished { @marks.any(saved => saved == mark) }
  claim @marks.size <= (old @marks).size + 1
  claim (old @marks).is_prefix_of(@marks)
    and identical(self, Progress { ..old self, marks: @marks })

  if plan != @plan or @is_finished { return }
  saved = SavedMark(mark)
  if not @marks.has(saved) { @marks.push(saved) }
}

pub fn Progress.finish(edit self, plan: Plan, survey: Survey) {
  // A pattern is counted only once.
  claim if old @is_finished { identical(self, old self) }

  // A tab that's behind finishes nothing.
  claim if plan != old @plan { identical(self, old self) } else { @is_finished }

  // The notebook learns once, from just her saved marks. Her pattern and marks stay as they were.
  claim if plan == old @plan and not old @is_finished {
    @notebook.has_learned(
      old @notebook,
      plan.lesson,
      Round.replay(survey, (old @marks).map(mark => mark)),
    )
  }

  claim @plan == old @plan and identical(@marks, old @marks)

  if plan != @plan or @is_finished { return }
  round = Round.replay(survey, @marks.map(mark => mark))
  @notebook.learn(plan.lesson, round)
  @keep_if_best(round)
  @is_finished = true
}

fn Progress.keep_if_best(edit self, round: Round) {
  family = wallpaper.classify(round.survey)
  percent = u8(100 * round.points() / round.most_points())
  is_flawless = round.is_flawless()
  if @samples.get(family) is some(best)
      and (best.percent, best.is_flawless) > (percent, is_flawless) {
    return
  }

  @samples[family] = Sample { plan: @plan, percent, is_flawless }
}

pub fn Progress.move_on(edit self, seed: u32) {
  // Whatever was saved, a finished pattern leads to a clean board with the notebook's next lesson.
  claim never panics
  claim if old @is_finished {
    (@plan.lesson, @plan.seed, @plan.edition) == (next_lesson(@notebook), seed, newest_edition)
      and @plan.counts_glides()
      and @marks.is_empty()
      and not @is_finished
  } else {
    identical(self, old self)
  }

  claim identical(@notebook, old @notebook) and identical(@samples, old @samples)

  if not @is_finished { return }
  @plan = Plan.newest(next_lesson(@notebook), seed)
  @number = @number.saturating_add(1)
  @marks.clear()
  @is_finished = false
}

fn is_near_board(mark: Mark) -> Bool {
  match mark {
    :mirror(place, _) | :turn(place, _) => is_near(place)
    :glide(place, _, reach) => is_near(place) and -10 * cell <= reach <= 10 * cell
    :repeat(patch) => is_near(patch.corner) and is_near(patch.across) and is_near(patch.down)
  }
}

fn is_near(place: Point) -> Bool {
  -10 * cell <= place.x <= 10 * cell and -10 * cell <= place.y <= 10 * cell
}
