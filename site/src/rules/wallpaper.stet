// Every repeating pattern belongs to one of just 17 families, the wallpaper groups.
import json { Json }
import ./gliding { has_flip }
import ./grid { Slope }
import ./mark { Mark }
import ./survey { Survey }

// A case's name is the one that crystallographers use.
pub table Wallpaper | summary: Str {
  p1                | "It only repeats, with no mirrors and no turns."
  p2                | "It has half turns, and no mirrors."
  pm                | "Two kinds of mirror run side by side, and nothing turns."
  pg                | "It has no mirrors or turns. It glides, which is to flip and then slide."
  cm                | "One kind of mirror runs through staggered rows, and nothing turns."
  pmm               | "Mirrors cross at right angles, with a half turn at every crossing."
  pmg               | "Mirrors all run one way, with half turns between them."
  pgg               | "It has half turns and no mirrors, though it glides in two directions."
  cmm               | "Mirrors cross at right angles, with half turns both on and between them."
  p4                | "It has quarter turns, and no mirrors."
  p4m               | "It has quarter turns, each where four mirrors meet."
  p4g               | "It has quarter turns, and its mirrors all miss them."
  p3                | "It has third turns, and no mirrors."
  p3m1              | "It has third turns, each where three mirrors meet."
  p31m              | "It has third turns, and its mirrors miss two out of three."
  p6                | "It has sixth turns, and no mirrors."
  p6m               | "It has sixth turns, each where six mirrors meet."
}

pub Wallpaper is Json

pub fn classify(survey: Survey) -> Wallpaper {
  slopes = survey.answers.filter_map(slope_of)
  finest = survey.answers.map(order_of).max() else 1
  match (finest, slopes.size) {
    (1, 0) => if has_flip(survey.pattern) { :pg } else { :p1 }
    (1, 1) => :cm
    (1, _) => :pm
    (2, 0) => if has_flip(survey.pattern) { :pgg } else { :p2 }
    (2, 2) => if slopes[0] == slopes[1] { :pmg } else { :cmm }
    (2, _) => :pmm
    (3, 0) => :p3
    (3, _) => if are_all_centers_on_mirrors(survey, slopes[0]) { :p3m1 } else { :p31m }
    (4, 0) => :p4
    (4, 2) => :p4g
    (4, _) => :p4m
    (_, 0) => :p6
    else => :p6m
  }
}

fn slope_of(mark: Mark) -> Slope? {
  if mark is :mirror(_, slope) { slope } else { none }
}

fn order_of(mark: Mark) -> Int {
  if mark is :turn(_, turn) { turn.order } else { 1 }
}

// A third turn carries each mirror through its center onto the other two, so one slope will do.
fn are_all_centers_on_mirrors(survey: Survey, slope: Slope) -> Bool {
  survey.answers.all(answer => {
    :turn(center, _) = answer else return true
    Mark.mirror(center, slope).is_right(survey.pattern)
  })
}
