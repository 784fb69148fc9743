// The apprentice's work on one pattern: what she has marked, and what it has earned.
import ./mark { Mark }
import ./point { Point }
import ./survey { Survey }

pub const points_per_answer = 10

// A mark is `partial` if it's right but its center has a finer turn, or a smaller patch repeats.
// It's `known` if it's right but an earlier mark has said as much.
pub type Verdict = found | partial | known | wrong

pub data Attempt { mark: Mark, verdict: Verdict, points: Int = 0 }

pub type Round { pub readonly survey: Survey, pub readonly attempts: List<Attempt> }
  claim every attempt in @attempts { attempt.points >= 0 }

pub fn Round.new(take survey: Survey) -> Round { Round { survey, attempts: [] } }

pub fn Round.replay(take survey: Survey, marks: [Mark]) -> Round {
  var round = Round(survey)
  for mark in marks { _ = round.submit(mark) }
  round
}

pub fn Round.submit(edit self, mark: Mark) -> Attempt {
  claim @attempts == old @attempts + [result] and result.mark == mark
  claim identical(@survey, old @survey)
  claim (result.verdict != :wrong) == mark.is_right(@survey.pattern)
  claim if result.verdict == :wrong { result.points == 0 }

  // A right mark is old news exactly when an earlier one has said all of it, and then earns
  // nothing.
  claim (result.verdict == :known)
    == (mark.is_true_of(@survey.pattern) and any earlier in old @attempts {
      earlier.verdict != :wrong and earlier.mark.says_all_of(mark, @survey.pattern)
    })

  claim if result.verdict == :known { result.points == 0 }

  // Marking the same symmetry in another repeat earns nothing extra.
  claim every earlier in old @attempts {
    every shift: Point {
      if earlier.verdict != :wrong and @survey.is_repeated(earlier.mark, shift, mark) {
        result.points == 0
      }
    }
  }

  prove every earlier in @attempts {
    every shift: Point {
      if @survey.is_repeated(earlier.mark, shift, mark) and mark.is_right(@survey.pattern) {
        if @survey.includes(earlier.mark, mark) returns is_included { is_included }
      }
    }
  } by {
    survey.repeats_are_included(@survey, earlier.mark, shift, mark)
  }

  attempt = @judge(mark)
  @attempts.push(attempt)
  attempt
}

fn Round.judge(self, mark: Mark) -> Attempt {
  if not mark.is_right(@survey.pattern) { return Attempt { mark, verdict: :wrong } }
  if @has_found(mark) { return Attempt { mark, verdict: :known } }

  if @survey.answers.any(answer => @survey.includes(mark, answer)) {
    return Attempt { mark, verdict: :found, points: points_per_answer - @advance_for(mark) }
  }

  Attempt { mark, verdict: :partial, points: points_per_answer / 2 - @advance_for(mark) }
}

// Half of an answer's points are paid early, for the first mark that gets part of the way to it.
fn Round.advance_for(self, mark: Mark) -> Int {
  is_begun = @survey.answers.any(answer => @survey.includes(answer, mark) and @has_begun(answer))
  if is_begun { points_per_answer / 2 } else { 0 }
}

// Whether she has made a right mark that says all that this one does.
pub fn Round.has_found(self, mark: Mark) -> Bool {
  @attempts.any(attempt => attempt.verdict != :wrong and @survey.includes(attempt.mark, mark))
}

fn Round.has_begun(self, answer: Mark) -> Bool {
  @attempts.any(attempt => attempt.verdict != :wrong and @survey.includes(answer, attempt.mark))
}

// The marks that told her something new, less any that she has since improved on.
pub fn Round.finds(self) -> List<Mark> {
  var finds = List<Mark>()
  for attempt in @attempts {
    if attempt.verdict is :known | :wrong { continue }
    finds.retain(earlier => not @survey.includes(attempt.mark, earlier))
    finds.push(attempt.mark)
  }

  finds
}

pub fn Round.missed(self) -> List<Mark> { @survey.answers.filter(answer => not @has_found(answer)) }

pub fn Round.false_sightings(self) -> List<Mark> {
  @attempts.filter(attempt => attempt.verdict == :wrong).map(attempt => attempt.mark)
}

pub fn Round.is_flawless(self) -> Bool { @missed().is_empty() and @false_sightings().is_empty() }

pub fn Round.points(self) -> Int { @attempts.sum(attempt => attempt.points) }
pub fn Round.most_points(self) -> Int { @survey.answers.size * points_per_answer }
