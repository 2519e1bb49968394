import test_tabs { BrowserTab, css, open_blank_tab }

import ./vector { Vector }

// Reads SVG coordinates such as "12.5,-3.0".
pub fn read_point(text: Str) -> Vector {
  [x, y] = text.split(',').list().filter_map(it => it.to_float()) else panic("that isn't a point")
  Vector { x, y }
}

// Where an element whose transform begins "translate(X,Y)" is drawn.
pub fn place_of(tab: BrowserTab, selector: Str) -> Vector {
  transform = tab.attribute(css(selector), "transform") else panic("it has no transform")
  read_point((transform.strip_prefix("translate(") else "").cut(')').0)
}

pub fn is_at(point: Vector, x: F64, y: F64) -> Bool { (point - Vector { x, y }).length() < 0.5 }

pub const fields = ["Strength", "Direction", "Tilt", "Opens after", "Folds after", "Leaves day"]

pub fn enter(tab: BrowserTab, field: Str, text: Str) {
  tab.type(field, text)
  tab.press("enter")
}

// As in a link, the leaving day is left out if it's 0.
pub fn settings(tab: BrowserTab) -> Text {
  shown = if tab.value("Leaves day") == "0" { 5 } else { 6 }
  fields[..shown].map(field => tab.value(field)).join(" ")
}

// Sets the first five fields or all six, from text such as `settings` gives.
pub fn set_plan(tab: BrowserTab, plan: Str) {
  for i, word in plan.split(' ').list() { enter(tab, fields[i], word) }
}

pub fn toss_and_skip(tab: BrowserTab) {
  tab.click("Toss the suitcase")
  tab.click("Skip to the end")
}

pub const day_slider = "Day of the voyage"

pub fn slide_to(tab: BrowserTab, day: Int) { tab.type(day_slider, "{day}") }

pub fn text_of(tab: BrowserTab, selector: Str) -> Text { tab.texts(css(selector)).join(" | ") }

// A selector for the logbook's cells under that heading.
pub fn cells_under(heading: Str) -> Text { "td[data-label='{heading}']" }

// What the logbook has under those headings, a row at a time.
pub fn cells(tab: BrowserTab, headings: [Str]) -> Text {
  text_of(tab, headings.map(heading => cells_under(heading)).join(", "))
}

// Each row's number and postmark.
pub fn rows(tab: BrowserTab) -> Text { cells(tab, ["Toss", "Postmark"]) }

pub fn pick(tab: BrowserTab, world: Str) { tab.click(css(".stamp b", text: world)) }

// A touch screen has larger buttons.
pub fn open_screen(width: Int, height: Int, has_touch: Bool) -> BrowserTab {
  tab = open_blank_tab()
  if has_touch { tab.add_touch_screen() }
  tab.visit("/")
  tab.resize(width, height)
  tab
}

pub const lost_stamps_warning =
  "Your saved stamps and logbooks couldn't be read, so the round starts afresh."
