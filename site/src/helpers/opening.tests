// Helpers that open the page in a tab.
import json
import test_tabs { BrowserTab, open_blank_tab }
import ../making/plan { Plan }
import ../rules/mark { Mark }
import ../rules/samples { pin }
import ../rules/skill { Skill, Way, Slip }
import ./hands { store_work }

// A first visit's pattern is a checkerboard of two rosettes, one cell apart, with one in the
// middle. Its mirrors all pass through rosettes, and the octagons between them have only half
// turns. It has 13 things to find: 6 mirrors, 2 glides, 4 turns and the repeat.
pub const first_plan = Plan.newest(:fresh(:p4m), 36)

// The same pieces, in work that was saved before glides could be marked. That leaves 11 to find.
pub const first_plan_before_glides = Plan.of_edition(1, first_plan.lesson, first_plan.seed)

// One of that pattern's mirrors.
pub const middle_mirror = Mark.mirror(pin(0, 0), :upright)

// Loads the page in a blank tab, once that has been set up.
pub fn load(tab: BrowserTab) -> BrowserTab {
  tab.visit("/")

  // The copy's every frame has to be drawn, so the tests make do with a few.
  tab.set_frame_rate(5)
  tab
}

pub fn open_page() -> BrowserTab { load(open_blank_tab()) }

pub fn open_phone(width: Int, height: Int) -> BrowserTab {
  tab = open_blank_tab()
  tab.add_touch_screen()
  tab.resize(width, height)
  load(tab)
}

// Opens the page with this text saved as her work.
pub fn open_with(saved: Str?) -> BrowserTab {
  tab = open_blank_tab()
  store_work(tab, saved)
  load(tab)
}

// Opens the page as if she had come to this pattern, with these marks made.
pub fn open_at(plan: Plan, marks: [Mark] = []) -> BrowserTab {
  open_with(json.fill(`{"plan": ?, "marks": ?}`, plan, marks))
}

pub fn open_near_miss(skill: Skill, way: Way, seed: u32) -> BrowserTab {
  open_at(Plan.newest(:near_miss(Slip { skill, way }), seed))
}
