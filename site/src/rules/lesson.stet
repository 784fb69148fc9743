// What a pattern is made for: to show her a family, or to drill one of her slips.
import json { Json }
import ./skill { Slip }
import ./wallpaper { Wallpaper }

pub type Lesson = fresh(Wallpaper) | near_miss(Slip)
pub Lesson is Json

// The order in which new patterns come, from the plainest symmetries to the best hidden.
pub const course: List<Wallpaper> = [
  :p4m, :p4, :p6m, :pmm, :p6, :cmm, :p3m1, :pm, :p2, :p31m, :p4g, :cm, :p3, :pmg, :pgg, :p1, :pg,
]
