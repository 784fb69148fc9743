import ../rules/skill { Skill, Weakness, skill_for }
import ../rules/survey { Survey }

fn count(pattern: Pattern, skill: Skill) -> Int {
  Survey(pattern).answers.count(answer => skill_for(answer) == skill)
}

test "a plan always gives the same pattern" {
  plan = Plan { lesson: :near_miss(Weakness { skill: :half_turn, slip: :missed }), seed: 7 }
  expect make(plan) == make(plan) and make(plan) != make(Plan { ..plan, seed: 8 })
}

test "what she misses is there to find, and what she imagines has gone" {
  skill = Skill.all[each(0..Skill.all.size)]
  for seed in 0..3 {
    for slip in Slip.all {
      puzzle = make(Plan { lesson: :near_miss(Weakness { skill, slip }), seed: u32(seed) })
      trick = puzzle.trick else panic("this is a near miss")
      expect skill_for(trick.pair.mark) == skill
      expect trick.pair.mark.is_right(puzzle.pattern) == (slip == :missed)
      if skill != :repeat {
        expect count(trick.pair.spoiled, skill) < count(trick.pair.whole, skill)
      }
    }
  }
}

test "a near miss loses all of its kind of mirror or turn, from any seed" (
  skill: Skill,
  seed: u32,
) {
  set_time_limit(120s)
  plan = Plan(:near_miss(Weakness { skill, slip: :imagined }), seed)
  trick = make(plan).trick else panic("the search gave up")
  expect count(trick.pair.whole, skill) > 0
  expect count(trick.pair.spoiled, skill) == if skill == :repeat { 1 } else { 0 }
}
