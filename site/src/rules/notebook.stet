// What the page has learned about the apprentice's eye, and what it sets her next.
import json { Json }
import ./round { Round }
import ./skill { Skill, Slip, Weakness, skill_for }
import ./wallpaper { Wallpaper }

// However often she has slipped, a few good patterns are enough to clear it.
const most_urgent = 6

// A false sighting would waste more tile than a miss, so it's dealt with sooner.
const miss_weight = 2
const false_sighting_weight = 3

const most_near_misses_in_a_row = 2

// The order in which new patterns come, from the plainest symmetries to the best hidden.
const course: List<Wallpaper> = [
  :p4m, :p4, :p6m, :pmm, :p6, :cmm, :p3m1, :pm, :p2, :p31m, :p4g, :cm, :p3, :pmg, :pgg, :p1, :pg,
]

pub type Lesson = fresh(Wallpaper) | near_miss(Weakness)
pub Lesson is Json

type Urgency = Int where 0 <= it <= most_urgent

pub data Tally {
  found: u32 = 0,
  missed: u32 = 0,
  imagined: u32 = 0,
  miss_urgency: Urgency = 0,
  false_sighting_urgency: Urgency = 0,
}

pub Tally is Json

// `fresh_count` is how many new patterns she has had since the course last began.
pub type Notebook {
  tallies: Map<Skill, Tally> = Map(),
  fresh_count: u32 = 0,
  near_misses_in_a_row: u32 = 0,
}

pub Notebook is Json

pub fn Notebook.new() -> Notebook { Notebook {} }

pub fn Notebook.tally(self, skill: Skill) -> Tally { @tallies.get(skill) else Tally {} }

// It's zero for a slip that she hasn't made, or has since got over.
pub fn Notebook.urgency(self, weakness: Weakness) -> Int {
  tally = @tally(weakness.skill)
  if weakness.slip == :missed { tally.miss_urgency } else { tally.false_sighting_urgency }
}

// Whether she made this slip in the round.
spec fn is_made(weakness: Weakness, round: Round) -> Bool {
  match weakness.slip {
    :missed => any answer in round.missed() { skill_for(answer) == weakness.skill }
    :imagined => any attempt in round.attempts {
      attempt.verdict == :wrong and skill_for(attempt.mark) == weakness.skill
    }
  }
}

// Whether the round gave her the chance to show that she's over this slip.
spec fn is_tested(weakness: Weakness, lesson: Lesson, round: Round) -> Bool {
  match weakness.slip {
    :missed => any answer in round.survey.answers { skill_for(answer) == weakness.skill }
    :imagined => lesson == :near_miss(weakness) and round.points() > 0
  }
}

// What her round on a near miss has shown about the slip that it was made for.
pub type Showing = slipped | passed | untested

pub fn showing(weakness: Weakness, round: Round) -> Showing {
  claim (result == :slipped) == is_made(weakness, round)
  claim (result == :passed)
    == (not is_made(weakness, round) and is_tested(weakness, :near_miss(weakness), round))

  slips = if weakness.slip == :missed { round.missed() } else { round.false_sightings() }
  if slips.any(mark => skill_for(mark) == weakness.skill) { return :slipped }
  was_tested = match weakness.slip {
    :missed => round.survey.answers.any(answer => skill_for(answer) == weakness.skill)
    :imagined => round.points() > 0
  }

  if was_tested { :passed } else { :untested }
}

// Each kind of symmetry has learned from the round once, in the way that `Tally.after` claims. A
// new pattern has taken the course a step on, and ended a run of near misses.
pub spec fn Notebook.has_learned(self, earlier: Notebook, lesson: Lesson, round: Round) -> Bool {
  (every skill: Skill {
    @tally(skill) == earlier.tally(skill).after(skill, lesson, round)
  })
    and if lesson is :fresh(_) {
      @fresh_count == (earlier.fresh_count + 1) % course.size and @near_misses_in_a_row == 0
    } else {
      @fresh_count == earlier.fresh_count
        and @near_misses_in_a_row == capped(earlier.near_misses_in_a_row + 1)
    }
}

pub fn Notebook.learn(edit self, lesson: Lesson, round: Round) {
  claim @has_learned(old self, lesson, round)

  // A slip never goes unnoticed, and she's never blamed for one that she didn't make.
  claim every weakness: Weakness {
    if is_made(weakness, round) {
      @urgency(weakness) > 0
    } else {
      @urgency(weakness) <= (old self).urgency(weakness)
    }
  }

  // A near miss does to its slip what she's told that it has.
  claim if lesson is :near_miss(weakness) and (old self).urgency(weakness) > 0 {
    match showing(weakness, round) {
      :passed => @urgency(weakness) < (old self).urgency(weakness)
      :untested => @urgency(weakness) == (old self).urgency(weakness)
      :slipped => @urgency(weakness) >= (old self).urgency(weakness)
    }
  }

  for skill in Skill.all { @tallies[skill] = @tally(skill).after(skill, lesson, round) }
  if lesson is :fresh(_) {
    @fresh_count = u32((Int(@fresh_count) + 1) % course.size)
    @near_misses_in_a_row = 0
  } else {
    @near_misses_in_a_row = @near_misses_in_a_row.saturating_add(1)
  }
}

spec fn capped(count: Int) -> Int { min(count, u32.max_value()) }

fn Tally.after(self, skill: Skill, lesson: Lesson, round: Round) -> Tally {
  spec miss = Weakness { skill, slip: :missed }
  spec sighting = Weakness { skill, slip: :imagined }
  spec answer_count = round.survey.answers.count(answer => skill_for(answer) == skill)
  spec miss_count = round.missed().count(answer => skill_for(answer) == skill)
  spec sighting_count = round.false_sightings().count(mark => skill_for(mark) == skill)

  // Each answer of this kind is counted as found or as missed, and each false claim as imagined.
  claim result.found == capped(@found + answer_count - miss_count)
  claim result.missed == capped(@missed + miss_count)
  claim result.imagined == capped(@imagined + sighting_count)

  // A slip grows more urgent when she makes it, and less only when she passes a test of it.
  claim result.miss_urgency
    == if is_made(miss, round) {
      min(@miss_urgency + miss_weight, most_urgent)
    } else if is_tested(miss, lesson, round) {
      max(@miss_urgency - miss_weight, 0)
    } else {
      @miss_urgency
    }

  claim result.false_sighting_urgency
    == if is_made(sighting, round) {
      min(@false_sighting_urgency + false_sighting_weight, most_urgent)
    } else if is_tested(sighting, lesson, round) {
      max(@false_sighting_urgency - false_sighting_weight, 0)
    } else {
      @false_sighting_urgency
    }

  present = round.survey.answers.count(answer => skill_for(answer) == skill)
  missed = round.missed().count(answer => skill_for(answer) == skill)
  imagined = round.false_sightings().count(mark => skill_for(mark) == skill)

  // Walking past a trap shows nothing unless she was looking.
  was_tempted = lesson == :near_miss(Weakness { skill, slip: :imagined }) and round.points() > 0
  Tally {
    found: @found.saturating_add(u32(present - missed)),
    missed: @missed.saturating_add(u32(missed)),
    imagined: @imagined.saturating_add(u32(imagined)),
    miss_urgency: adjust(@miss_urgency, miss_weight, missed > 0, present > 0),
    false_sighting_urgency: adjust(
      @false_sighting_urgency,
      false_sighting_weight,
      imagined > 0,
      was_tempted,
    ),
  }
}

fn adjust(urgency: Urgency, weight: Int, has_slipped: Bool, was_tested: Bool) -> Urgency {
  if has_slipped { return min(urgency + weight, most_urgent) }
  if was_tested { max(urgency - weight, 0) } else { urgency }
}

pub fn Notebook.next_lesson(self) -> Lesson {
  // A near miss is always for a slip that she has made, and no other slip is more urgent.
  claim if result is :near_miss(chosen) {
    @urgency(chosen) > 0 and every other: Weakness { @urgency(other) <= @urgency(chosen) }
  }

  // She gets a new pattern exactly when there's nothing to work on, or she's due a change.
  claim (result is :fresh(_))
    == (@near_misses_in_a_row >= 2 or every weakness: Weakness { @urgency(weakness) == 0 })

  weakest = @weakest()
  if @urgency(weakest) > 0 and @near_misses_in_a_row < most_near_misses_in_a_row {
    return :near_miss(weakest)
  }

  :fresh(course[Int(@fresh_count) % course.size])
}

fn Notebook.weakest(self) -> Weakness {
  missed = @weakest_by(:missed)
  imagined = @weakest_by(:imagined)
  if @urgency(missed) > @urgency(imagined) { missed } else { imagined }
}

fn Notebook.weakest_by(self, slip: Slip) -> Weakness {
  claim result.slip == slip
  claim every skill: Skill { @urgency(Weakness { skill, slip }) <= @urgency(result) }

  skill = Skill.all.min_by(skill => -@urgency(Weakness { skill, slip }))
  Weakness { skill: skill else panic("there are skills"), slip }
}

// However she does on each of 60 patterns in a row, a slip that she still has gets one of them.
pub proof fn no_slip_is_shut_out(weakness: Weakness, notebooks: [Notebook], rounds: [Round]) {
  require rounds.size == 60 and notebooks.size == rounds.size + 1
  require every i in 0..rounds.size {
    notebooks[i].urgency(weakness) > 0
      and notebooks[i + 1].has_learned(notebooks[i], notebooks[i].next_lesson(), rounds[i])
  }

  claim any i in 0..rounds.size { notebooks[i].next_lesson() == :near_miss(weakness) }
}
