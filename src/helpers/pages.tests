// Steps that scenes take on the page.
import test_tabs { BrowserTab, css }
import server/scenarios { TestClient }
import ./setup { Ids }

pub fn join_by_page(tab: BrowserTab, gate: Str, load: Str) {
  tab.click(gate)
  tab.click(load)
  tab.click("I've just joined the line")
}

// Opens the form for an earlier trip, and fills in all but its days.
pub fn open_form(member: TestClient, ids: Ids, joined_at: Str, ended_at: Str) -> BrowserTab {
  tab = member.open_tab("/trips/new")
  tab.type("Gate", ids.east)
  tab.type("Load", ids.cocoa)
  tab.type("Time you joined", joined_at)
  tab.type("Time you got in", ended_at)
  tab
}

pub fn is_asked(tab: BrowserTab, length: Str) -> Bool {
  tab.count(css("dialog"), showing: "Did you really wait {length}?") == 1
}

pub fn last_sheet(tab: BrowserTab) -> List<Text> {
  tab.click("Spreadsheet")
  sheet = tab.downloads().last()?.text() else panic("nothing was downloaded")
  sheet.lines().map(line => Text(line.trim()))
}

// A4, less its margins, in CSS pixels.
const paper_width = 718

pub fn printout(member: TestClient) -> BrowserTab {
  tab = member.open_tab("/evidence")
  tab.resize(paper_width, 1_040)
  tab.set_printing(true)
  tab
}

pub fn expect_to_fit_the_paper(tab: BrowserTab) {
  boxes = tab.bounding_boxes(css("main :is(th, td, dd, li, p, .heat, .load-name, .overdue)"))
  expect boxes.count(box => box.x + box.width > F64(paper_width)) == 0
  expect not tab.overflows_horizontally(css("html")) and not tab.overflows_horizontally(css("dd"))
}
