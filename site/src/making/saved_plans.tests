// Only plans are saved, so a plan has to give the same pattern in every later build. If one of
// these fails, the change would put people's saved marks and swatches on other patterns. Don't
// update the fingerprint. Begin a new edition, and keep the old way for the plans before it.
import crc
import ../rules/lesson { Lesson }
import ../rules/pattern { Pattern }
import ../rules/point { Point }
import ../rules/skill { Skill, Way, Slip }
import ../rules/wallpaper { Wallpaper }
import ./plan { Plan, newest_edition }
import ./puzzle

// These have the first pattern's seed, and the largest that the page draws.
const seeds: List<u32> = [0, 1, 2, 3, 4, 5, 6, 7, 8, 9, 36, 999_999_999]

fn listing(places: [Point]) -> Text { places.map(place => "{place.x} {place.y}").join(",") }

fn description(pattern: Pattern) -> Text {
  lines = pattern.pieces.map((spot, piece) => {
    "{listing([spot])}: {piece.glaze.name} ({listing(piece.outline)}) ({listing(piece.inlay)})"
  })

  "{pattern.grid.name}\n{lines.sorted().join("\n")}\n"
}

fn fingerprint(lesson: Lesson, edition: u8) -> u32 {
  var text = ""
  for seed in seeds {
    made = puzzle.make(Plan.of_edition(edition, lesson, seed))
    text += description(made.pattern)
    if made.trick is some(trick) { text += description(trick.twin()) }
  }

  crc.crc32(0, text)
}

table recorded_for_family(family: Wallpaper) -> u32 {
  :p1   => 0xb2240771
  :p2   => 0x16965683
  :pm   => 0x76148893
  :pg   => 0xdae8bffc
  :cm   => 0xdedfdcf0
  :pmm  => 0xc0e43642
  :pmg  => 0x842e6aa5
  :pgg  => 0x737d6989
  :cmm  => 0xbfb10568
  :p4   => 0x4647de3d
  :p4m  => 0xe96ce70e
  :p4g  => 0x701f1b42
  :p3   => 0x1e11c7b7
  :p3m1 => 0x6203b7e3
  :p31m => 0xa7dfe1ee
  :p6   => 0x905f648d
  :p6m  => 0xe5d4ba6b
}

table recorded_for_near_miss(skill: Skill, way: Way, edition: u8) -> u32 {
  :upright_mirror  | :missed   | _ => 0xbed906bd
  :upright_mirror  | :imagined | _ => 0x9db046cf
  :level_mirror    | :missed   | _ => 0x80cbde81
  :level_mirror    | :imagined | _ => 0x03b7b39a
  :diagonal_mirror | :missed   | _ => 0x29d20982
  :diagonal_mirror | :imagined | _ => 0x06f13310
  :slanted_mirror  | :missed   | 1 => 0xf94bf53e
  :slanted_mirror  | :imagined | 1 => 0x92485412
  :slanted_mirror  | :missed   | _ => 0xf85d0c4e
  :slanted_mirror  | :imagined | _ => 0xe289595a
  :half_turn       | :missed   | _ => 0x6a6c2ecd
  :half_turn       | :imagined | _ => 0xfd888bbe
  :third_turn      | :missed   | _ => 0x76fc9ada
  :third_turn      | :imagined | _ => 0x4f924a3c
  :quarter_turn    | :missed   | _ => 0x67b0aa77
  :quarter_turn    | :imagined | _ => 0xe75c3825
  :sixth_turn      | :missed   | _ => 0xbb4f48fa
  :sixth_turn      | :imagined | _ => 0x54d91228
  :repeat          | :missed   | _ => 0xe99618b6
  :repeat          | :imagined | _ => 0xd1d7ff25
  :glide           | :missed   | _ => 0xdb73fdec
  :glide           | :imagined | _ => 0x52f1c6ff
}

test "a saved plan for a new pattern still gives the pattern that it was saved with" {
  set_time_limit(120s)
  family = Wallpaper.all[each(0..Wallpaper.all.size)]
  edition = u8(each(1..=newest_edition))
  expect fingerprint(:fresh(family), edition) == recorded_for_family(family)
}

test "a saved plan for a near miss still gives the pair that it was saved with" {
  set_time_limit(120s)
  (skill, way) = (Skill.all[each(0..Skill.all.size)], each(Way.missed, Way.imagined))
  edition = u8(each(1..=newest_edition))
  expect fingerprint(:near_miss(Slip { skill, way }), edition)
    == recorded_for_near_miss(skill, way, edition)
}
