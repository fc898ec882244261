// What several scenes press or read on a planner's screens.
import test_tabs { BrowserTab, css }
import server/scenarios { wait }

pub fn tick(tab: BrowserTab, name: Str) { tab.click(css(".choice-name", text: name)) }

// What it says is covered, the totals, and each card's heading and verdict.
pub fn overview(tab: BrowserTab) -> List<Text> {
  wait(2s)
  [
    tab.texts(css(".covered")).join(""),
    tab.texts(css(".totals dd")).join(" "),
    tab.texts(css(".progress span")).join(", "),
    tab.texts(css(".branch h3, .branch > .row > .badge")).join(", "),
  ]
}

pub fn from_other_branches(tab: BrowserTab) -> List<Text> {
  tab.texts(
    css(".other-branches > p, .other-branches > small, .other-name, .other-branches .badge")
  )
}
