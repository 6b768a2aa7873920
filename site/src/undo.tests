// Undo and Redo, when their steps belong to more than one contract.
import test_tabs { BrowserTab, css, open_tab }
import ./steps {
  click_all, delete_contract, figures, log, start_contract, start_new_scope, to_card, to_draft,
}

with test_tabs

// Leaves Atlas's card open.
fn birch_and_then_atlas() -> BrowserTab {
  tab = open_tab("/")
  start_contract(tab, "Birch")
  start_new_scope(tab)
  tab
}

// Returns the contract that's showing, its billable hours, and what's not yet billed.
fn shown(tab: BrowserTab) -> List<Text> { tab.texts(css(".switcher")) + figures(tab)[2..] }

test "Undo shows the contract that it takes out of the archive" {
  set_time_limit(2m)
  tab = birch_and_then_atlas()
  log(tab, "2")
  to_draft(tab)
  click_all(tab, ["Issue CO-001", "Issue it"])
  to_card(tab)
  log(tab, "5")
  click_all(tab, ["Close", css(".switcher"), "Archive this contract"])
  click_all(tab, [css(".switcher"), css("[role=menuitemradio][aria-label='Birch']"), "Undo"])
  expect shown(tab) == ["Atlas", "7 h", "$500.00"]
  tab.click("Undo")
  expect shown(tab) == ["Atlas", "2 h", "$0.00"]
  tab.click("Redo")
  expect shown(tab) == ["Atlas", "7 h", "$500.00"]
}

test "Undo shows each deleted contract as it comes back, even if the browser can't save" {
  set_time_limit(2m)
  tab = birch_and_then_atlas()
  log(tab, "5")
  tab.click("Close")
  delete_contract(tab)
  delete_contract(tab)
  tab.set_storage_full(each(false, true))
  tab.click("Undo")
  expect shown(tab) == ["Birch", "0 h", "$0.00"]
  tab.click("Undo")
  expect shown(tab) == ["Atlas", "5 h", "$500.00"]
  tab.click("Undo")
  expect shown(tab) == ["Atlas", "0 h", "$0.00"]
  tab.click("Redo")
  expect shown(tab) == ["Atlas", "5 h", "$500.00"]
}
