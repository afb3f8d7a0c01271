// What a phone has in view. A tap scrolls to its cell if it has to, and these would notice that.
import test_tabs { BoundingBox, BrowserTab, css, open_blank_tab }
import ./player { cell }

with test_tabs

data Screen { width: Int, height: Int }

const upright = Screen { width: 390, height: 664 }
const sideways = Screen { width: 844, height: 390 }
const tiny = Screen { width: 320, height: 568 }

fn open_phone(screen: Screen, records: Str = "") -> BrowserTab {
  tab = open_blank_tab()
  tab.add_touch_screen()
  tab.resize(screen.width, screen.height)
  tab.store(:local, "progress", "\{\"records\":\{{records}}}")
  tab.visit("/")
  tab
}

fn Screen.shows(self, box: BoundingBox) -> Bool {
  0.0 <= box.x <= F64(@width) - box.width and 0.0 <= box.y <= F64(@height) - box.height
}

// Names each of these parts that's off the screen, or that lies over another.
fn out_of_view(tab: BrowserTab, screen: Screen, parts: [Text]) -> List<Text> {
  var faults = List<Text>(), earlier = List<BoundingBox>()
  for part in parts {
    for box in tab.bounding_boxes(css(part)) {
      if not screen.shows(box) or earlier.any(other => other.overlaps(box)) { faults.push(part) }
      earlier.push(box)
    }
  }

  faults
}

const needed_for_a_drop: List<Text> = [
  ".cells",
  ".hand .next",
  ".mirage :is(.summary, li)",
  ".again",
  ".controls button:first-child",
]

test "one tap shows the dune, the letter, the preview and Undo together, and a second drops" {
  screen = each(upright, sideways)
  tab = open_phone(screen)
  place = tab.bounding_box(cell("D5"))
  tab.tap(cell("D5"))
  expect tab.texts(css(".hand .next, .mirage :is(.summary, li, .again)")) == [
    "T",
    "8 topples, 7 off the edge, 186 points",
    "RUINS 168",
    "ATE 18",
    "Tap it again to drop.",
  ]
  expect out_of_view(tab, screen, needed_for_a_drop) == []
  expect tab.bounding_box(cell("D5")) == place

  // The third tap skips to the drop's end.
  for _ in 0..2 { tab.tap(cell("D5")) }
  expect tab.texts(css(".score strong")) == ["186"]
}

test "on the smallest phone, the welcome line leaves the stacks clear" {
  tab = open_phone(tiny)
  expect not tab.bounding_box(css(".welcome")).overlaps(tab.bounding_box(css(".cells")))
}

test "on the smallest phone, the result card leaves the mirage clear" {
  tab = open_phone(
    tiny,
    records: `"2027-03-01 dawn":{"drops":[5,10,11,13,24],"stars":["par"]},"2027-02-28 dusk":{"stars":["par"]}`,
  )
  expect not tab.bounding_box(css(".finish")).overlaps(tab.bounding_box(css(".mirage")))
}
