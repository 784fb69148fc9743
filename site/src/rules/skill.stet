// The kinds of symmetry that the page keeps track of, and the two ways to get one wrong.
import json { Json }
import ./mark { Mark }

pub table Skill   | label: Str        | one: Str {
  upright_mirror  | "Upright mirror"  | "an upright mirror"
  level_mirror    | "Level mirror"    | "a level mirror"
  diagonal_mirror | "Diagonal mirror" | "a diagonal mirror"
  slanted_mirror  | "Slanted mirror"  | "a slanted mirror"
  half_turn       | "Half turn"       | "a half turn"
  third_turn      | "Third turn"      | "a third turn"
  quarter_turn    | "Quarter turn"    | "a quarter turn"
  sixth_turn      | "Sixth turn"      | "a sixth turn"
  repeat          | "Repeat"          | "a repeat"
  glide           | "Glide"           | "a glide"
}

pub type Way = missed | imagined

// A slip is one kind of symmetry, got wrong in one way.
pub data Slip { skill: Skill, way: Way }

pub Skill is Json
pub Way is Json
pub Slip is Json { way as "slip" }

pub table skill_for(mark: Mark) -> Skill {
  :mirror(_, :upright)           => :upright_mirror
  :mirror(_, :level)             => :level_mirror
  :mirror(_, :rising | :falling) => :diagonal_mirror
  :mirror(_, _)                  => :slanted_mirror
  :turn(_, :half)                => :half_turn
  :turn(_, :third)               => :third_turn
  :turn(_, :quarter)             => :quarter_turn
  :turn(_, :sixth)               => :sixth_turn
  :repeat(_)                     => :repeat
  :glide(..)                     => :glide
}

// Whether a near miss for this skill may change the verdict on a mark. A third turn and a half turn
// together make a sixth, so no pattern can lose its sixth turns and keep both. Glides are
// often made of the other kinds, and so can go with any of them.
pub fn Skill.may_change(self, mark: Mark) -> Bool {
  skill_for(mark) == self
    or mark is :glide(..)
    or (self == :sixth_turn and skill_for(mark) == :half_turn)
}

// A mark is filed under the kind that its slope or its size gives.
pub proof fn skills_match_their_names(mark: Mark) {
  claim match skill_for(mark) {
    :level_mirror => mark is :mirror(_, slope) and slope.degrees == 0
    :upright_mirror => mark is :mirror(_, slope) and slope.degrees == 90
    :diagonal_mirror => mark is :mirror(_, slope) and slope.degrees % 90 == 45
    :slanted_mirror => mark is :mirror(_, slope) and slope.degrees % 45 != 0
    :half_turn => mark is :turn(_, turn) and turn.order == 2
    :third_turn => mark is :turn(_, turn) and turn.order == 3
    :quarter_turn => mark is :turn(_, turn) and turn.order == 4
    :sixth_turn => mark is :turn(_, turn) and turn.order == 6
    :repeat => mark is :repeat(_)
    :glide => mark is :glide(..)
  }
}
