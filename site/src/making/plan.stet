// All that's saved of a pattern, and what each edition of the page meant by that.
import json { Json }
import ../rules/lesson { Lesson }
import ../rules/near_miss { Gains }

// A change in how patterns are made or scored begins a new edition, and saved plans keep to their
// own.
pub const newest_edition = 3

// A plan that was saved with no edition is of the first. Other files can't leave it out by mistake,
// since they have to use `Plan.newest` or `Plan.of_edition`.
pub type Plan { pub readonly lesson: Lesson, pub readonly seed: u32, pub readonly edition: u8 = 1 }
pub Plan is Json

pub fn Plan.newest(lesson: Lesson, seed: u32) -> Plan {
  Plan.of_edition(newest_edition, lesson, seed)
}

pub fn Plan.of_edition(edition: u8, lesson: Lesson, seed: u32) -> Plan {
  Plan { lesson, seed, edition }
}

// Whether the pattern has glides to find, and the tool for them.
pub fn Plan.counts_glides(self) -> Bool { terms_of(@edition).counts_glides }

// What a near miss may gain as it loses a symmetry.
pub fn Plan.may_gain(self) -> Gains { terms_of(@edition).may_gain }

data Terms { counts_glides: Bool, may_gain: Gains }

// No page has written a 0, but it can be read. A later page's plan is read as the newest here.
table terms_of(edition: u8) -> Terms {
  1      => Terms { counts_glides: false, may_gain: :anything }
  0 or 2 => Terms { counts_glides: false, may_gain: :only_glides }
  else   => Terms { counts_glides: true, may_gain: :nothing }
}
