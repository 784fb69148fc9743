// The parts of the page that several files of tests look for.
import test_tabs { css }
import ../rules/shades { Shade }

pub const board = css("#board")
pub const wall = css(".wall")
pub const wall_paths = css(".wall path")
pub const sheet = css(".sheet")
pub const lifted_sheet = css(".sheet.lifted")
pub const rings = css(".rings")

pub const panel = css(".panel")
pub const scrolling_boxes = css(".panel, .notes")
pub const eyebrow = css(".eyebrow")
pub const tools = css(".tools")
pub const picked_tool = css(".tools [aria-pressed=true]")
pub const instruction = css("#instruction")
pub const verdict_card = css(".verdict")
pub const headline = css(".verdict h3")
pub const slider = css(".verdict input")
pub const attempts = css(".attempts li")
pub const missed_chips = css("section.missed li")
pub const result = css("#result")
pub const trick_card = css(".trick")
pub const loss_notice = css(".loss")
pub const footer = css(".panel footer")

pub const dialog = css("dialog")

pub fn tool_button(label: Str) -> Text { css(".tools button", text: label) }
pub fn missed_chip(label: Str) -> Text { css("section.missed button", text: label) }

// In Glazes, these are the glaze that's shown in a shade, and that shade on the shelf.
pub fn glaze_button(shown: Shade) -> Text { css(".seven button", text: shown.name) }
pub fn shelf_button(shade: Shade) -> Text { css(".shelf button", text: shade.name) }
