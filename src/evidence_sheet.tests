// The evidence as a spreadsheet. evidence_screen.tests checks that it follows the screen's choices.
import test_tabs { BrowserTab, css }
import server/scenarios
import ./helpers/accounts { secretary }
import ./helpers/samples { pass_with_two_loads, report_the_night }
import ./helpers/setup { open_port }
import ./helpers/trips { case_for, newest }
import ./main { play }
import ./review

// Downloads the night's spreadsheet, with Ama's trip set aside.
fn open_sheet() -> (BrowserTab, Text) {
  ama = report_the_night(open_port())
  secretary().send(Server.review.set_aside(case_for(newest(ama).id), "Seen at home"))
  tab = ama.open_tab("/evidence")
  tab.click("Spreadsheet")
  (tab, tab.downloads()[0].text())
}

test "the spreadsheet says what was set aside, and what rests on trucks still waiting"
    with scenarios, test_tabs {
  play(() => {
    (_, sheet) = open_sheet()
    expect sheet.contains("Trips that the secretary set aside as doubtful: 1")
    expect sheet.contains("Overtakings of trucks that are still waiting: 3")
  })
}

test "whatever the printout says of how it was counted, the spreadsheet says too"
    with scenarios, test_tabs {
  play(() => {
    (tab, sheet) = open_sheet()
    notes = tab.texts(css(".method :is(p, li)"))
    expect not notes.is_empty()
    expect notes.filter(note => not sheet.contains(note)) == []
  })
}

test "the spreadsheet's name has its days, and says if it's firm only" with scenarios, test_tabs {
  play(() => {
    tab = pass_with_two_loads(open_port()).open_tab("/evidence")
    for choice in ["Firm only", "All overtakings"] {
      tab.click(choice)
      tab.click("Spreadsheet")
    }

    expect tab.downloads().map(file => file.name)
      == ["firm-overtaking-2027-02-23-to-2027-03-01.csv", "overtaking-2027-02-23-to-2027-03-01.csv"]
  })
}
