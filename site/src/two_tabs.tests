// One tab has a question or a form open, while another changes what it's about.
import test_tabs { BrowserTab, css, open_tab, role }
import ./steps { bill_new_scope, click_all, delete_contract, start_contract }

with test_tabs

// The tab is left at Atlas's first change order.
fn open_atlas() -> BrowserTab {
  tab = open_tab("/")
  start_contract(tab, "Atlas")
  bill_new_scope(tab, "CO-001")
  tab
}

test "voiding an order whose contract has been deleted doesn't void another client's" {
  first = open_atlas()
  first.click(role(:button, "Void"))
  delete_contract(open_tab("/"))
  first.click("Void it")
  expect first.texts(css(".switcher, .order .state"))
    == ["Spring launch", "Not yet billed", "Accepted"]
}

test "deleting a contract that has already gone doesn't delete the one that was started next" {
  first = open_atlas()
  click_all(first, [css(".switcher"), "Delete this contract"])
  second = open_tab("/")
  delete_contract(second)
  start_contract(second, "Globe")
  first.click("Delete it")
  expect second.texts(css(".switcher")) == ["Globe"]
}
