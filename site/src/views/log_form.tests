import test_tabs { BrowserTab, css, open_tab }
import ../steps { answer, click_all, figures, record, start_poster }

with test_tabs

fn log(tab: BrowserTab, hours: Str) {
  tab.type("Hours", hours)
  tab.click("Log hours")
}

test "hours go to the latest request, unless other work is chosen" {
  tab = open_tab("/")
  tab.click("Open Launch film")
  expect tab.texts(css(".counts-as")) == ["These hours will be billable."]
  log(tab, "0.25")
  expect tab.is_visible("Logged 0.25 h as billable.")
  tab.type("Spent on", "Our fix: The end card has the wrong date")
  log(tab, "1")
  tab.type("Spent on", "Agreed work")
  expect tab.texts(css(".counts-as")) == ["These hours will be included."]
  log(tab, "4")
  expect figures(tab) == ["112.5 h", "10.5 h", "18.75 h", "$2,065.00"]
  expect tab.texts(css(".all-hours")) == ["57.25 h"]
}

test "after a fix is recorded, new hours go to it and not to the billable round before it" {
  tab = open_tab("/")
  tab.click("Open Launch film")
  tab.click("Record a change")
  answer(tab, "Our team", "Our mistake")
  tab.click("Record it")
  log(tab, "2")
  expect tab.is_visible("Logged 2 h as absorbed.")
}

test "a second press doesn't log the hours again" {
  tab = open_tab("/")
  tab.click("Open Launch film")
  log(tab, "1")
  tab.click("Log hours")
  expect tab.texts(css(".all-hours")) == ["53 h"]
}

test "agreed work isn't billed because there was once some new scope" {
  tab = open_tab("/")
  start_poster(tab)
  tab.click("Move to Concept")
  record(tab, "New scope", "Stays in Concept")
  click_all(tab, ["Move to Production", "Close", "Open Poster"])
  log(tab, "4")
  expect figures(tab) == ["0 h", "0 h", "0 h", "$0.00"] and tab.value("Spent on") == ""
  tab.type("Spent on", "Agreed work")
  tab.click("Log hours")
  expect figures(tab) == ["4 h", "0 h", "0 h", "$0.00"]
}
