// Where the page says that hours are held.
import test_tabs { BrowserTab, css, in_row, open_tab, role }
import ./steps { answer, click_all, figures, set_term }

with test_tabs

// The sample's film has 1.5 of its 8 agreed hours left.
fn enter_hours(hours: Str) -> BrowserTab {
  tab = open_tab("/")
  tab.click("Open Launch film")
  tab.type("Spent on", "Extra round 3: Try the shopfront opening after all")
  tab.type("Hours", hours)
  tab.type("Note", "Recut")
  tab
}

test "the form warns only of hours that don't fit, on the work that's chosen" {
  tab = enter_hours("1.5")
  expect not tab.screen().contains("would be held")
  tab.type("Hours", "1.51")
  expect tab.is_visible("0.01 h would be held, until the client agrees to more.")
  tab.type("Spent on", "Agreed work")
  expect not tab.screen().contains("would be held")
}

test "the card, the board, the summary and the draft's screen show what's held" {
  tab = enter_hours("4")
  expect tab.count(css(".mark, .summary .held")) == 0
  tab.click("Log hours")
  expect tab.is_visible("Logged 4 h as billable, with 2.5 h held.")
  expect tab.texts(css(".usage span")) == ["8 h agreed", "8 h used", "0 h left", "2.5 h held"]
  tab.click("Close")
  expect tab.texts(css(".summary .held, [aria-label='Launch film'] .mark"))
    == ["2.5 h held", "2.5 h held"]
  expect tab.count(css(".mark")) == 1
  expect figures(tab) == ["108.5 h", "9.5 h", "22.5 h", "$2,240.00"]
  tab.click(css(".to-bill"))
  expect tab.texts(css("section.held strong, section.held b")) == ["Launch film", "2.5 h"]
  expect tab.texts(css(".change small"))[1] == "Mar 1, 1.5 h"
  tab.click("Waive held hours: Extra round 3: Try the shopfront opening after all")
  expect figures(tab) == ["108.5 h", "12 h", "20 h", "$2,240.00"]
}

test "the Hours list and its export have a row for each part, and remove the whole entry" {
  tab = enter_hours("4")
  click_all(tab, ["Log hours", "Close", role(:tab, "Hours")])
  expect tab.texts(css(".listed")) == ["140.5 h listed, 2.5 h held"]
  tab.type(css("input[type=search]"), "Mar 1, 2027")
  expect tab.texts(css(".share")) == ["1.5 h of 4 h", "2.5 h of 4 h"]
  tab.click("CSV")
  expect tab.downloads()[0].text().lines()[1..].map(it => it.cut_text("after all,").1)
    == ["Recut,Billable,Not yet billed,1.50", "Recut,Billable,Held,2.50"]
  tab.click(in_row("Held", "Remove all 4 h of this entry"))
  expect figures(tab) == ["108.5 h", "9.5 h", "18.5 h", "$2,030.00"]
}

test "a correction previews the agreed rate, and frees the held hours" {
  tab = enter_hours("4")
  click_all(tab, ["Log hours", "Close"])
  set_term(tab, "Rate for an extra hour", "200")
  click_all(tab, ["Open Launch film", "Correct: Try the shopfront opening after all"])
  expect tab.has_text(css(".verdict"), "It's billable at $140.00 an hour.")
  answer(tab, "The client", "Our mistake")
  tab.click("Save")
  expect tab.texts(css(".usage")) == ["This isn't billable now, so its estimates have no effect."]
  expect tab.count(css(".mark, .summary .held")) == 0
}
