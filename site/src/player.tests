// Helpers for page tests. Their clock starts on March 1, 2027, whose dawn dune is in deal.tests.
import test_tabs { BrowserTab, becomes_true, css, open_blank_tab, wait }
import ./layout { Point, canvas_size }

// The button over a cell such as "D5".
pub fn cell(name: Str) -> Text { css("[aria-label^='{name}:']") }

pub fn stack_at(tab: BrowserTab, name: Str) -> Text { tab.name_of(cell(name)) }

// All of the stacks, in reading order.
pub fn stacks(tab: BrowserTab) -> List<Text> {
  List.filled_by(25, at => tab.name_of(css("#cell-{at}")))
}

// The canvas's color at a point in its own units, as in "#fdf0d5".
pub fn paint_at(tab: BrowserTab, x: F64, y: F64) -> Text {
  scale = tab.bounding_box(css("canvas")).width / canvas_size
  color = tab.color_at(css("canvas"), x * scale, y * scale)
  "#{color.r.hex(2)}{color.g.hex(2)}{color.b.hex(2)}"
}

// Drops the next letter with the mouse, and waits for the sand to settle.
pub fn drop_on(tab: BrowserTab, name: Str) {
  tab.set_frame_rate(4)
  tab.click(cell(name))
  expect becomes_true(20s, () => not is_playing(tab))
}

pub fn is_playing(tab: BrowserTab) -> Bool { tab.count(css(".board.playing")) == 1 }

// `stage` is "dawn", "noon" or "dusk".
pub fn open_dune(tab: BrowserTab, stage: Str) {
  tab.click(css("[role=tab]:nth-child({(["dawn", "noon", "dusk"].find(stage) else never) + 1})"))
}

pub fn stars_on_tabs(tab: BrowserTab) -> List<Int> {
  List.filled_by(3, at => tab.count(css("[role=tab]:nth-child({at + 1}) .earned")))
}

pub const the_339: Str = "D5 C3 A1 D5 B2"

// Makes each of these drops, with a second click that skips to its end.
pub fn play(tab: BrowserTab, names: Str) {
  for name in names.words() { tab.double_click(cell(name)) }
}

// As in "186, Best 319".
pub fn score(tab: BrowserTab) -> Text { tab.texts(css(".score strong, .score small")).join(", ") }

// The result card's heading and sentences.
pub fn card(tab: BrowserTab) -> List<Text> { tab.texts(css(".result-card :is(h2, strong, p)")) }

// Opens the page with these records saved.
pub fn resume(records: Str, address: Str = "/") -> BrowserTab {
  tab = open_blank_tab()
  tab.store(:local, "progress", "\{\"records\":\{{records}}}")
  tab.visit(address)
  tab
}

// Copies a challenge, once any result card has arrived.
pub fn challenge(tab: BrowserTab) -> Text {
  wait(600ms)
  tab.click("Challenge a friend")
  tab.copied() else never
}

// Copies the result, once its card has arrived.
pub fn copied_result(tab: BrowserTab) -> Text {
  wait(600ms)
  tab.click("Copy result")
  tab.copied() else never
}

// Makes a replay's next drop. A click on a stack skips to its end.
pub fn next_drop(tab: BrowserTab) {
  tab.click("Next drop")
  tab.click(cell("E1"))
}
