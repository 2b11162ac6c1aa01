// The file is always the whole record, whatever the screen has been narrowed to.
import test_tabs { BrowserTab, css }
import server/scenarios
import ./helpers/sale { told_rivals }
import ./helpers/steps { ask_as }
import ./main { play }

const button = "Download the whole record"

// A tab doesn't follow a link to a file, so these tests look at what it could follow.
fn links_to_file(tab: BrowserTab) -> List<Text> {
  tab.texts(css("a[download][href='/record.csv']"))
}

test "a record that's filtered or searched asks before it gives the whole file"
    with scenarios, test_tabs {
  play(() => {
    (deal, _, cy) = told_rivals()
    ask_as(cy, "Cycles?")
    tab = deal.lead.open_tab("/record")
    if each(true, false) {
      tab.type(css("input[type=search]"), "Tern")
    } else {
      tab.visit("/record?filter=bidder:Tern Air Cargo")
    }

    expect tab.has_text(css("tbody"), "Tern") and not tab.has_text(css("tbody"), "Corvus")
    expect links_to_file(tab).is_empty()
    tab.click(button)
    expect tab.has_text(css("dialog"), "every bidder's name and questions")
    expect tab.has_text(css("dialog"), "isn't for sending to a bidder")
    tab.click("Go back")
    expect tab.count(css("dialog")) == 0 and links_to_file(tab).is_empty()

    tab.click(button)
    expect links_to_file(tab) == ["Download it"]
    tab.click("Download it")
    expect tab.count(css("dialog")) == 0
    expect deal.lead.get("/record.csv").contains("Corvus Leasing,Question 1: Cycles?")

    tab.visit("/record")
    expect links_to_file(tab) == [button]
  })
}

test "the file is one click away just when no filter or search is on" with scenarios, test_tabs {
  play(() => {
    tab = told_rivals().0.lead.open_tab("/record")
    for filter in ["", "plane:EI-GXA", "what:Sheet released", "bidder:Corvus Leasing"] {
      for search in ["", "Engines", "nothing like it"] {
        for order in ["", "&sort=bidder&page=2&page_size=10"] {
          tab.visit("/record?filter={filter}&search={search}{order}")
          is_whole = filter.is_empty() and search.is_empty()
          expect links_to_file(tab).size == if is_whole { 1 } else { 0 }
        }
      }
    }
  })
}
