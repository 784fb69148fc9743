import random

test "a near miss is found for every skill, from every seed" {
  set_time_limit(120s)
  skill = Skill.all[each(0..Skill.all.size)]
  for seed in 0..25 {
    var rng = random.new(seed)
    found = find(skill, edit rng) else panic("there's none for seed {seed}")
    expect skill_for(found.pair.mark) == skill
  }
}
