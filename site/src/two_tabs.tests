// One tab has a question or a form open, while another changes what it's about.
import test_tabs { BrowserTab, css, open_tab, role }
import ./steps { back_up, bill_new_scope, choose, click_all, delete_contract, start_contract }

with test_tabs

// The tab is left at the new contract's first change order.
fn start_and_bill(tab: BrowserTab, name: Str) {
  start_contract(tab, name)
  bill_new_scope(tab, "CO-001")
}

fn open_atlas() -> BrowserTab {
  tab = open_tab("/")
  start_and_bill(tab, "Atlas")
  tab
}

test "voiding an order whose contract has been deleted doesn't void another client's" {
  first = open_atlas()
  first.click(role(:button, "Void"))
  delete_contract(open_tab("/"))
  first.click("Void it")
  expect first.texts(css(".switcher, .order .state"))
    == ["Spring launch", "Not yet billed", "Accepted"]
}

test "deleting a contract that has already gone doesn't delete the one that was started next" {
  first = open_atlas()
  click_all(first, [css(".switcher"), "Delete this contract"])
  second = open_tab("/")
  delete_contract(second)
  start_contract(second, "Globe")
  first.click("Delete it")
  expect second.texts(css(".switcher")) == ["Globe"]
}

type Removal = deleted | started_again | restored_over

// Takes Atlas away, and leaves another contract with a CO-001 of its own where it was.
fn remove_atlas(removal: Removal) {
  tab = open_tab("/")
  match removal {
    :deleted => delete_contract(tab)
    :started_again => {
      delete_contract(tab)
      start_and_bill(tab, "Globe")
    }
    :restored_over => {
      laptop = open_tab("/", browser: "laptop")
      start_and_bill(laptop, "Globe")
      choose(tab, back_up(laptop))
      tab.click("Restore it")
    }
  }
}

test "a yes changes nothing once what it was asked about has gone" {
  set_time_limit(2m)
  (steps, yes) = each<(List<Text>, Text)>(
    ([role(:button, "Void")], "Void it"),
    ([css(".switcher"), "Delete this contract"], "Delete it"),
    ([role(:button, "Void"), "Void it", "Show Draft", "Issue CO-002"], "Issue it"),
  )
  tab = open_atlas()
  click_all(tab, steps)
  remove_atlas(each(Removal.deleted, :started_again, :restored_over))
  before = back_up(open_tab("/"))
  tab.click(yes)
  expect back_up(open_tab("/")) == before
}
