// How she has done with one kind of symmetry, and what a round adds to that.
import json { Json }
import ./lesson { Lesson }
import ./round { Round }
import ./skill { Skill, Slip, skill_for }

// However often she has slipped, a few good patterns are enough to clear it.
const most_urgent = 6

// A false sighting would waste more tile than a miss, so it's dealt with sooner.
const miss_weight = 2
const false_sighting_weight = 3

type Urgency = Int where 0 <= it <= most_urgent

pub data Tally {
  found: u32 = 0,
  missed: u32 = 0,
  imagined: u32 = 0,
  miss_urgency: Urgency = 0,
  false_sighting_urgency: Urgency = 0,
}

pub Tally is Json

// Whether she made this slip in the round.
pub spec fn is_made(slip: Slip, round: Round) -> Bool {
  match slip.way {
    :missed => any answer in round.missed() { skill_for(answer) == slip.skill }
    :imagined => any attempt in round.attempts {
      attempt.verdict == :wrong and skill_for(attempt.mark) == slip.skill
    }
  }
}

// Whether the round gave her the chance to show that she's over this slip.
spec fn is_tested(slip: Slip, lesson: Lesson, round: Round) -> Bool {
  match slip.way {
    :missed => any answer in round.survey.answers { skill_for(answer) == slip.skill }
    :imagined => lesson == :near_miss(slip) and round.points() > 0
  }
}

// What her round on a near miss has shown about the slip that it was made for.
pub type Showing = slipped | passed | untested

pub fn showing(slip: Slip, round: Round) -> Showing {
  claim (result == :slipped) == is_made(slip, round)
  claim (result == :passed)
    == (not is_made(slip, round) and is_tested(slip, :near_miss(slip), round))

  if times_made(slip, round) > 0 { return :slipped }
  if was_tested(slip, :near_miss(slip), round) { :passed } else { :untested }
}

// The answers of its kind that she missed, or the false claims of its kind that she made.
fn times_made(slip: Slip, round: Round) -> Int {
  marks = if slip.way == :missed { round.missed() } else { round.false_sightings() }
  marks.count(mark => skill_for(mark) == slip.skill)
}

// The claims check this against `is_tested`, so the two are kept apart.
fn was_tested(slip: Slip, lesson: Lesson, round: Round) -> Bool {
  if slip.way == :missed { return answers_of(slip.skill, round) > 0 }

  // Walking past a trap shows nothing unless she was looking.
  lesson == :near_miss(slip) and round.points() > 0
}

fn answers_of(skill: Skill, round: Round) -> Int {
  round.survey.answers.count(answer => skill_for(answer) == skill)
}

pub spec fn capped(count: Int) -> Int { min(count, u32.max_value()) }

pub fn Tally.after(self, skill: Skill, lesson: Lesson, round: Round) -> Tally {
  spec miss = Slip { skill, way: :missed }
  spec sighting = Slip { skill, way: :imagined }
  spec answer_count = round.survey.answers.count(answer => skill_for(answer) == skill)
  spec miss_count = round.missed().count(answer => skill_for(answer) == skill)
  spec sighting_count = round.false_sightings().count(mark => skill_for(mark) == skill)

  // Each answer of this kind is counted as found or as missed, and each false claim as imagined.
  claim result.found == capped(@found + answer_count - miss_count)
  claim result.missed == capped(@missed + miss_count)
  claim result.imagined == capped(@imagined + sighting_count)

  // A slip grows more urgent when she makes it, and less only when she passes a test of it.
  claim result.miss_urgency
    == if is_made(miss, round) {
      min(@miss_urgency + miss_weight, most_urgent)
    } else if is_tested(miss, lesson, round) {
      max(@miss_urgency - miss_weight, 0)
    } else {
      @miss_urgency
    }

  claim result.false_sighting_urgency
    == if is_made(sighting, round) {
      min(@false_sighting_urgency + false_sighting_weight, most_urgent)
    } else if is_tested(sighting, lesson, round) {
      max(@false_sighting_urgency - false_sighting_weight, 0)
    } else {
      @false_sighting_urgency
    }

  (missing, imagining) = (Slip { skill, way: :missed }, Slip { skill, way: :imagined })
  (missed, imagined) = (times_made(missing, round), times_made(imagining, round))
  Tally {
    found: @found.saturating_add(u32(answers_of(skill, round) - missed)),
    missed: @missed.saturating_add(u32(missed)),
    imagined: @imagined.saturating_add(u32(imagined)),
    miss_urgency: adjust(
      @miss_urgency,
      miss_weight,
      missed > 0,
      was_tested(missing, lesson, round),
    ),
    false_sighting_urgency: adjust(
      @false_sighting_urgency,
      false_sighting_weight,
      imagined > 0,
      was_tested(imagining, lesson, round),
    ),
  }
}

fn adjust(urgency: Urgency, weight: Int, has_slipped: Bool, had_test: Bool) -> Urgency {
  if has_slipped { return min(urgency + weight, most_urgent) }
  if had_test { max(urgency - weight, 0) } else { urgency }
}
