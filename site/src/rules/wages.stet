// What a round's marks should have earned, and the lemmas that show that each one pays its share.
import ./mark { Mark }
import ./pattern { Pattern }
import ./round { Attempt }
import ./sameness
import ./survey { Survey, answers_are_best, answers_never_overlap, is_listed }

// Whether some right mark has said all that this one does.
pub spec fn is_said(mark: Mark, attempts: [Attempt], pattern: Pattern) -> Bool {
  any attempt in attempts {
    attempt.verdict != :wrong and attempt.mark.says_all_of(mark, pattern)
  }
}

// Whether some right mark has said all or part of this answer.
pub spec fn is_begun(answer: Mark, attempts: [Attempt], pattern: Pattern) -> Bool {
  any attempt in attempts {
    attempt.verdict != :wrong and answer.says_all_of(attempt.mark, pattern)
  }
}

// An answer is worth 10 once it's found, and 5 while it's only begun. The marks' order plays no
// part.
pub spec fn owed(answer: Mark, attempts: [Attempt], pattern: Pattern) -> Int {
  if is_said(answer, attempts, pattern) {
    10
  } else if is_begun(answer, attempts, pattern) {
    5
  } else {
    0
  }
}

// What the marks that belong to this answer have earned between them.
pub spec fn paid(answer: Mark, attempts: [Attempt], pattern: Pattern) -> Int {
  attempts.sum(attempt => if answer.says_all_of(attempt.mark, pattern) {
    attempt.points
  } else {
    0
  })
}

// What the mirrors and glides on this mark's line have earned between them, in all its repeats.
pub spec fn paid_on_line(line: Mark, attempts: [Attempt], pattern: Pattern) -> Int {
  attempts.sum(attempt => if attempt.mark.shares_line_with(line, pattern) {
    attempt.points
  } else {
    0
  })
}

pub spec fn total_owed(attempts: [Attempt], survey: Survey) -> Int {
  survey.answers.sum(answer => owed(answer, attempts, survey.pattern))
}

// What a right mark adds to the worth of the answer that it belongs to.
pub spec fn gain(mark: Mark, answer: Mark, attempts: [Attempt], pattern: Pattern) -> Int {
  worth = if mark.says_all_of(answer, pattern) { 10 } else { 5 }
  max(worth - owed(answer, attempts, pattern), 0)
}

pub spec fn is_fair(next: Attempt, attempts: [Attempt], survey: Survey) -> Bool {
  if next.verdict == :wrong or not is_listed(next.mark, survey.answers, survey.pattern) {
    return next.points == 0
  }

  every answer in survey.answers {
    if answer.says_all_of(next.mark, survey.pattern) {
      next.points == gain(next.mark, answer, attempts, survey.pattern)
    }
  }
}

// A mark that has been said gains nothing, and one that hasn't belongs to an answer that's still to
// be found. No other answer has anything to do with it.
pub proof fn only_its_answer_matters(survey: Survey, attempts: [Attempt], mark: Mark, i: Int) {
  require 0 <= i < survey.answers.size, mark.is_true_of(survey.pattern)
  require survey.answers[i].says_all_of(mark, survey.pattern)
  require every attempt in attempts {
    attempt.verdict == :wrong or attempt.mark.is_true_of(survey.pattern)
  }

  claim if is_said(mark, attempts, survey.pattern) {
    gain(mark, survey.answers[i], attempts, survey.pattern) == 0
  } else {
    not is_said(survey.answers[i], attempts, survey.pattern)
  }

  claim every other in survey.answers {
    if mark.says_all_of(other, survey.pattern) or other.says_all_of(mark, survey.pattern) {
      other == survey.answers[i]
    }
  }

  (pattern, answer) = (survey.pattern, survey.answers[i])
  prove every earlier in attempts {
    if earlier.mark.says_all_of(answer, pattern) { earlier.mark.says_all_of(mark, pattern) }
  } by {
    sameness.saying_chains(pattern, earlier.mark, answer, mark)
  }

  prove every earlier in attempts {
    if earlier.verdict != :wrong and earlier.mark.says_all_of(mark, pattern) {
      gain(mark, answer, attempts, pattern) == 0
    }
  } by {
    sameness.overlaps_nest(pattern, earlier.mark, answer, mark)
  }
}

// A fair attempt's points are just what it adds to what's owed, for each answer and in all.
pub proof fn fair_pay_keeps_up(survey: Survey, attempts: [Attempt], next: Attempt) {
  require is_fair(next, attempts, survey),
    next.verdict == :wrong or next.mark.is_true_of(survey.pattern)

  spec pattern = survey.pattern
  spec after = attempts + [next]
  claim every answer in survey.answers {
    owed(answer, after, pattern) - owed(answer, attempts, pattern)
      == paid(answer, after, pattern) - paid(answer, attempts, pattern)
  }

  claim total_owed(after, survey) == total_owed(attempts, survey) + next.points

  prove every i, answer in survey.answers {
    owed(answer, after, pattern) - owed(answer, attempts, pattern)
      == if answer.says_all_of(next.mark, pattern) { next.points } else { 0 }
  } by {
    if next.verdict != :wrong and next.mark.says_all_of(answer, pattern) {
      answers_are_best(survey, next.mark, i)
    }
  }

  if survey.answers.find_where(answer => answer.says_all_of(next.mark, pattern)) is some(i) {
    prove every j, answer in survey.answers {
      if answer.says_all_of(next.mark, pattern) { j == i }
    } by {
      answers_never_overlap(survey, next.mark, i, j)
    }

    sum_differs_at(
      survey.answers,
      i,
      answer => owed(answer, after, pattern),
      answer => owed(answer, attempts, pattern),
    )
  }
}

pub proof fn ten_each_at_most(answers: [Mark], attempts: [Attempt], pattern: Pattern) {
  spec total = answers.sum(answer => owed(answer, attempts, pattern))
  claim 0 <= total <= 10 * answers.size
  claim (total == 10 * answers.size)
    == every answer in answers { is_said(answer, attempts, pattern) }

  if answers.size > 0 {
    ten_each_at_most(answers[..answers.size - 1], attempts, pattern)
  }
}
