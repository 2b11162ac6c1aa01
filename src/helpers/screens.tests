// Finding a screen, and reading back what it shows.
import test_tabs { BrowserTab, css }
import ../sheets { SheetText }

pub fn address_of(sheet: SheetText) -> Text { "/planes/{sheet.plane_id}/sheets/{sheet.id}" }

// A plane's stage, and the heading and time of its close.
pub fn verdict(tab: BrowserTab) -> List<Text> { tab.texts(css(".verdict :is(h2, dt, dd)")) }

// Each row's cells, with a | between them. `within` picks the tables, if the screen has others.
pub fn table_rows(tab: BrowserTab, columns: Int, within: Str = "") -> List<Text> {
  tab.texts(css("{within} tbody tr > *".trim())).chunks(columns).map(cells => cells.join("|"))
}

pub fn record_rows(tab: BrowserTab) -> List<Text> { table_rows(tab, 6) }

pub fn arrival_rows(tab: BrowserTab) -> List<Text> {
  record_rows(tab).filter(row => row.contains("|Bidder arrived|"))
}

// The text, date, reply and status of each question in a bidder's room.
pub fn question_rows(tab: BrowserTab) -> List<Text> {
  tab.texts(css(".room-questions li :is(p, small, .badge)"))
}

// The warning about a rival's name, if one is open: who would read it, and the title and text.
pub fn warning_in(tab: BrowserTab) -> List<Text> { tab.texts(css(".mention :is(p, h3)")) }
