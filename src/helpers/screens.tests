// Finding a screen, and reading back what it shows.
import test_tabs { BrowserTab, css }
import ../sheets { SheetText }

pub fn address_of(sheet: SheetText) -> Text { "/planes/{sheet.plane_id}/sheets/{sheet.id}" }

// A plane's stage, and the heading and time of its close.
pub fn verdict(tab: BrowserTab) -> List<Text> { tab.texts(css(".verdict :is(h2, dt, dd)")) }

pub fn record_rows(tab: BrowserTab) -> List<Text> {
  tab.texts(css("tbody tr > *")).chunks(6).map(cells => cells.join("|"))
}

pub fn arrival_rows(tab: BrowserTab) -> List<Text> {
  record_rows(tab).filter(row => row.contains("|Bidder arrived|"))
}

pub fn question_rows(tab: BrowserTab) -> List<Text> {
  tab.texts(css(".room-questions li :is(p, small, .badge)"))
}

pub fn question_in(tab: BrowserTab) -> List<Text> { tab.texts(css(".mention :is(p, h3)")) }
