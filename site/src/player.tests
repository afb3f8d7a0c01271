// Helpers for page tests. Their clock starts on March 1, 2027, whose dawn dune is in deal.tests.
import test_tabs { BrowserTab, becomes_true, css, open_blank_tab, wait }
import time { Date }
import ./calendar { LocalDate }
import ./grid { cell_count, name_of }
import ./layout { canvas_size }

pub const march_1 = Date { year: 2027, month: 3, day: 1 }

// The fox's game on that day's Dawn.
pub const the_339: Str = "D5 C3 A1 D5 B2"

// For another date, a test says `with LocalDate = Device { today: "2027-04-02" }`. To change it
// partway, it sets `LocalDate.today`.
pub shared type Device { pub today: Text }

pub Device is LocalDate {
  fn now(self) -> Date? { Date.parse(@today) else panic("a test's date is a real one") }
}

// The text of a save that has these records.
pub fn save_of(records: Str) -> Text { "\{\"records\":\{{records}}}" }

// Opens the page with these records saved.
pub fn resume(records: Str) -> BrowserTab {
  tab = open_blank_tab()
  resume_in(tab, records)
  tab
}

pub fn resume_in(tab: BrowserTab, records: Str, address: Str = "/") {
  tab.store(:local, "progress", save_of(records))
  tab.visit(address)
}

// `stage` is "dawn", "noon" or "dusk".
pub fn open_dune(tab: BrowserTab, stage: Str) {
  tab.click(css("[role=tab]:nth-child({(["dawn", "noon", "dusk"].find(stage) else never) + 1})"))
}

// The button over a cell such as "D5".
pub fn cell(name: Str) -> Text { css("[aria-label^='{name}:']") }

// Makes each of these drops, with a second click that skips to its end.
pub fn play(tab: BrowserTab, names: Str) {
  for name in names.words() { tab.double_click(cell(name)) }
}

// Drops the next letter with the mouse, and waits for the sand to settle.
pub fn drop_on(tab: BrowserTab, name: Str) {
  tab.set_frame_rate(4)
  tab.click(cell(name))
  expect becomes_true(20s, () => not is_playing(tab))
}

// Makes a replay's next drop. A click on a stack skips to its end.
pub fn next_drop(tab: BrowserTab) {
  tab.click("Next drop")
  tab.click(cell("E1"))
}

// The result card takes no clicks in the half second that it takes to fade in.
pub fn wait_for_card() { wait(600ms) }

pub fn try_again(tab: BrowserTab) {
  wait_for_card()
  tab.click("Try again")
}

pub fn copied_result(tab: BrowserTab) -> Text { copy_with(tab, "Copy result") }

// Copies a challenge, from the result card or from a replay.
pub fn challenge(tab: BrowserTab) -> Text { copy_with(tab, "Challenge a friend") }

fn copy_with(tab: BrowserTab, button: Str) -> Text {
  wait_for_card()
  tab.click(button)
  tab.copied() else never
}

pub fn is_playing(tab: BrowserTab) -> Bool { tab.count(css(".board.playing")) == 1 }

// As in "No. 60 · Mar 1, 2027".
pub fn date(tab: BrowserTab) -> Text { tab.texts(css(".date")).join("") }

// As in "186, Best 319".
pub fn score(tab: BrowserTab) -> Text { tab.texts(css(".score strong, .score small")).join(", ") }

pub fn stars_on_tabs(tab: BrowserTab) -> List<Int> {
  List.filled_by(3, at => tab.count(css("[role=tab]:nth-child({at + 1}) .earned")))
}

// The heading, and then how many letters are on the dune, in words and off the edge.
pub fn ledger(tab: BrowserTab) -> List<Text> { tab.texts(css(".ledger :is(h2, dd)")) }

// The result card's heading and sentences.
pub fn card(tab: BrowserTab) -> List<Text> { tab.texts(css(".result-card :is(h2, strong, p)")) }

// From the top down, as in "B2: T on gem N on A" or "D1: bare".
pub fn stack_at(tab: BrowserTab, name: Str) -> Text { tab.name_of(cell(name)) }

const all_cells = List.filled_by(cell_count, at => name_of(at)).join(" ")

pub fn stacks(tab: BrowserTab, names: Str = all_cells) -> List<Text> {
  names.words().list().map(name => stack_at(tab, name))
}

// The top tiles of these stacks, as in "R gem A I". A bare cell is left out.
pub fn tops(tab: BrowserTab, names: Str = all_cells) -> Text {
  tiles = stacks(tab, names).map(stack => Text(stack["A1: ".size..].cut_text(" on ").0))
  tiles.filter(tile => tile != "bare").join(" ")
}

// The canvas's color at a point in its own units, as in "#fdf0d5".
pub fn paint_at(tab: BrowserTab, x: F64, y: F64) -> Text {
  scale = tab.bounding_box(css("canvas")).width / canvas_size
  color = tab.color_at(css("canvas"), x * scale, y * scale)
  "#{color.r.hex(2)}{color.g.hex(2)}{color.b.hex(2)}"
}
