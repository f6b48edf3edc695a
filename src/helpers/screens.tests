// Fills in forms, and reads back what a screen shows.
import test_tabs { BrowserTab, css }
import server/scenarios { TestClient }
import ../../share/note { Kind }

pub const words_field = "What should the next runner know?"
pub const measure_button = "Measure it again"

pub fn open_form(writer: TestClient, year: Int, leg: Int) -> BrowserTab {
  tab = writer.open_tab("/course/{year}/legs/{leg}")
  tab.click("Add notes")
  tab
}

pub fn fill_in(tab: BrowserTab, from: Str, to: Str, text: Str = "Hill", kind: Kind = :climb) {
  tab.type("At km", from)
  tab.type("Until km", to)
  tab.click(css("input[value={kind.name}]"))
  tab.type(words_field, text)
}

pub fn warnings(tab: BrowserTab) -> List<Text> { tab.texts(css("form .alert.warning")) }

// Where a part of a road chart is drawn.
pub fn drawn_at(tab: BrowserTab, target: Str) -> Text { tab.attribute(target, "style") else "" }

pub fn shows_leg_of(tab: BrowserTab, length: Str) -> Bool {
  tab.count(css("[aria-label='The leg, which is {length} km long']")) == 1
}

pub fn entry_rows(tab: BrowserTab) -> List<Text> { tab.texts(css(".timeline .entry")) }

pub fn gap_rows(tab: BrowserTab) -> List<Text> { tab.texts(css(".timeline .gap")) }
