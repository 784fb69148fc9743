// The apprentice's work on one pattern: what she has marked, and what it has earned.
import ./mark { Mark }
import ./point { Point }
import ./sameness
import ./survey { Survey, is_listed }
import ./wages { is_said, owed, paid, total_owed }

pub const points_per_answer = 10

// A mark is `partial` if it's right but its center has a finer turn, its line has a shorter glide,
// or a smaller patch repeats. It's `known` if it's right but an earlier mark has said as much, and
// `needless` if it's a right glide along a true mirror.
pub type Verdict = found | partial | known | needless | wrong

pub data Attempt { mark: Mark, verdict: Verdict, points: Int = 0 }

pub type Round { pub readonly survey: Survey, pub readonly attempts: List<Attempt> }
  claim every attempt in @attempts { attempt.points >= 0 }
  // A mark that's false, needless or old news earns nothing.
  claim every attempt in @attempts { attempt.verdict is :found | :partial or attempt.points == 0 }
  claim every attempt in @attempts {
    (attempt.verdict != :wrong) == attempt.mark.is_true_of(@survey.pattern)
  }
  // Each answer has paid 10 in all if it's found, 5 if it's only begun, and otherwise nothing.
  claim every answer in @survey.answers {
    paid(answer, @attempts, @survey.pattern) == owed(answer, @attempts, @survey.pattern)
  }
  // Nothing else has paid anything.
  claim every attempt in @attempts {
    attempt.points == 0 or is_listed(attempt.mark, @survey.answers, @survey.pattern)
  }
  claim @attempts.sum(attempt => attempt.points) == total_owed(@attempts, @survey)

pub fn Round.new(take survey: Survey) -> Round { Round { survey, attempts: [] } }

pub fn Round.replay(take survey: Survey, marks: [Mark]) -> Round {
  claim identical(result.survey, old survey)
  claim result.attempts.map(attempt => attempt.mark) == marks

  var round = Round(survey)
  for mark in marks { _ = round.submit(mark) }
  round
}

pub fn Round.submit(edit self, mark: Mark) -> Attempt {
  claim @attempts == old @attempts + [result] and result.mark == mark
  claim identical(@survey, old @survey)
  claim (result.verdict != :wrong) == mark.is_right(@survey.pattern)

  // A right glide is needless exactly when it's along a true mirror.
  claim (result.verdict == :needless)
    == (mark.is_true_of(@survey.pattern) and mark.is_along_mirror(@survey.pattern))

  // Another right mark is old news exactly when an earlier one has said all of it.
  claim if result.verdict is not :wrong | :needless {
    (result.verdict == :known) == is_said(mark, old @attempts, @survey.pattern)
  }

  // Any other right mark is a find exactly when it says all of an answer.
  claim if result.verdict is :found | :partial {
    (result.verdict == :found)
      == any answer in @survey.answers { mark.says_all_of(answer, @survey.pattern) }
  }

  // Marking the same symmetry in another repeat earns nothing extra.
  claim every earlier in old @attempts {
    every shift: Point {
      if earlier.verdict != :wrong and @survey.is_repeated(earlier.mark, shift, mark) {
        result.points == 0
      }
    }
  }

  prove every earlier in @attempts {
    every shift: Point {
      if @survey.is_repeated(earlier.mark, shift, mark) and mark.is_right(@survey.pattern) {
        if @survey.includes(earlier.mark, mark) returns is_included { is_included }
      }
    }
  } by {
    survey.repeats_are_included(@survey, earlier.mark, shift, mark)
  }

  attempt = @judge(mark)
  proof wages.fair_pay_keeps_up(@survey, @attempts, attempt)
  @attempts.push(attempt)
  attempt
}

fn Round.judge(self, mark: Mark) -> Attempt {
  claim wages.is_fair(result, @attempts, @survey)

  if not mark.is_right(@survey.pattern) { return Attempt { mark, verdict: :wrong } }
  if mark.needs_no_slide(@survey.pattern) {
    proof survey.needless_glides_are_unlisted(@survey, mark)
    return Attempt { mark, verdict: :needless }
  }

  prove every i, answer in @survey.answers {
    if mark.says_all_of(answer, @survey.pattern) { answer.says_all_of(mark, @survey.pattern) }
  } by {
    survey.answers_are_best(@survey, mark, i)
  }

  proof if @survey.answers.find_where(answer => answer.says_all_of(mark, @survey.pattern))
      is some(i) {
    wages.only_its_answer_matters(@survey, @attempts, mark, i)
  }

  if @has_found(mark) { return Attempt { mark, verdict: :known } }

  if @survey.answers.any(answer => @survey.includes(mark, answer)) {
    return Attempt { mark, verdict: :found, points: points_per_answer - @advance_for(mark) }
  }

  // A symmetry between the pins would be right, but it isn't one of the things to find.
  if not @survey.answers.any(answer => @survey.includes(answer, mark)) {
    return Attempt { mark, verdict: :partial }
  }

  Attempt { mark, verdict: :partial, points: points_per_answer / 2 - @advance_for(mark) }
}

// Half of an answer's points are paid early, for the first mark that gets part of the way to it.
fn Round.advance_for(self, mark: Mark) -> Int {
  is_begun = @survey.answers.any(answer => @survey.includes(answer, mark) and @has_begun(answer))
  if is_begun { points_per_answer / 2 } else { 0 }
}

// Whether she has made a right mark that says all that this one does.
pub fn Round.has_found(self, mark: Mark) -> Bool {
  claim result == is_said(mark, @attempts, @survey.pattern)

  @attempts.any(attempt => attempt.verdict != :wrong and @survey.includes(attempt.mark, mark))
}

fn Round.has_begun(self, answer: Mark) -> Bool {
  @attempts.any(attempt => attempt.verdict != :wrong and @survey.includes(answer, attempt.mark))
}

// The marks that told her something new, less any that she has since improved on.
pub fn Round.finds(self) -> List<Mark> {
  var finds = List<Mark>()
  for attempt in @attempts {
    if attempt.verdict is :known | :needless | :wrong { continue }
    finds.retain(earlier => not @survey.includes(attempt.mark, earlier))
    finds.push(attempt.mark)
  }

  finds
}

pub fn Round.missed(self) -> List<Mark> {
  claim result == @survey.answers.filter(answer => not is_said(answer, @attempts, @survey.pattern))

  @survey.answers.filter(answer => not @has_found(answer))
}

// One mark for each false claim that she has made, however many times she has tried it.
pub fn Round.false_sightings(self) -> List<Mark> {
  spec pattern = @survey.pattern

  // She's blamed only for false marks that she made.
  claim every mark in result {
    not mark.is_true_of(pattern) and any attempt in @attempts { attempt.mark == mark }
  }

  // No false claim goes uncounted.
  claim every attempt in @attempts {
    attempt.mark.is_true_of(pattern)
      or any mark in result { mark.is_same_claim(attempt.mark, pattern) }
  }

  // None is counted twice.
  claim every j in 0..result.size {
    every i in 0..j { not result[i].is_same_claim(result[j], pattern) }
  }

  var sightings = List<Mark>()
  for i, attempt in @attempts {
    invariant every tried in @attempts[..i] {
      tried.verdict != :wrong or any mark in sightings { mark.is_same_claim(tried.mark, pattern) }
    }

    if attempt.verdict != :wrong { continue }
    if sightings.any(earlier => @survey.is_same_claim(earlier, attempt.mark)) { continue }
    proof sameness.same_claim_as_itself(pattern, attempt.mark)
    sightings.push(attempt.mark)
  }

  sightings
}

pub fn Round.is_flawless(self) -> Bool { @missed().is_empty() and @false_sightings().is_empty() }

pub fn Round.points(self) -> Int {
  claim result == total_owed(@attempts, @survey)

  @attempts.sum(attempt => attempt.points)
}

pub fn Round.most_points(self) -> Int { @survey.answers.size * points_per_answer }

// Her score never passes the most that there is, and reaches it exactly when nothing is missed.
pub proof fn full_points_take_every_answer(round: Round) {
  claim 0 <= round.points() <= round.most_points()
  claim (round.points() == round.most_points()) == round.missed().is_empty()

  wages.ten_each_at_most(round.survey.answers, round.attempts, round.survey.pattern)
}

// Whatever else she has marked, making each of the answers brings her to full points.
pub proof fn full_points_can_be_reached(round: Round) {
  require every answer in round.survey.answers {
    any attempt in round.attempts { attempt.mark == answer }
  }

  claim round.points() == round.most_points()

  // Each answer finds itself, and so nothing is missed.
  full_points_take_every_answer(round)
  prove every answer in round.survey.answers {
    answer.says_all_of(answer, round.survey.pattern)
  } by {
    sameness.says_all_of_itself(round.survey.pattern, answer)
  }
}

// No line pays more than 10, in all its repeats, as a mirror and a glide together.
pub proof fn no_line_pays_twice(round: Round, line: Mark) {
  spec pattern = round.survey.pattern
  claim wages.paid_on_line(line, round.attempts, pattern) <= 10

  answers = round.survey.answers
  prove every attempt in round.attempts {
    every answer in answers {
      if attempt.mark.shares_line_with(line, pattern)
          and answer.says_all_of(attempt.mark, pattern) {
        answer.shares_line_with(line, pattern)
      }
    }
  } by {
    sameness.sharing_chains(pattern, answer, attempt.mark, line)
  }

  // At most one answer is on the line, and all that's paid there is paid for that one.
  if answers.find_where(answer => answer.shares_line_with(line, pattern)) is some(i) {
    prove every j, answer in answers {
      if answer.shares_line_with(line, pattern) { j == i }
    } by {
      sameness.sharing_chains(pattern, answers[i], line, answer)
      survey.lines_are_listed_once(round.survey, i, j)
    }

    prove wages.paid_on_line(line, round.attempts, pattern)
      <= paid(answers[i], round.attempts, pattern)
  }
}
