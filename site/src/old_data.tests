import test_tabs { css, open_tab, role }
import ./steps { choose, click_all, figures }

with test_tabs

// The build before estimates saved this. Its new scope has had 3 hours on an order that was voided,
// those and 1 more on the next, 1.5 waived, and 2 that aren't billed yet.
const before_estimates: [u8] = embed "old_data/before_estimates.json"

test "what was saved before estimates has the same figures and orders, and nothing held" {
  tab = open_tab("/")
  if each(false, true) {
    choose(tab, before_estimates.utf8_lossy())
    tab.click("Restore it")
  } else {
    tab.store(:unsent, "agency", before_estimates.utf8_lossy())
    tab.reload()
  }

  expect figures(tab) == ["8 h", "1.5 h", "6 h", "$200.00"]
  expect tab.count(css(".held")) == 0
  tab.click(role(:tab, "Hours"))
  expect tab.texts(css("tbody td:nth-child(5)"))
    == ["Not yet billed", "Waived", "CO-002", "CO-002", ""]
  click_all(tab, [css(".to-bill"), "Show CO-002"])
  expect tab.texts(css(".order .sum, .order .state"))
    == ["$200.00", "Not yet billed", "$400.00", "Issued", "$300.00", "Void"]
  expect tab.texts(css(".replaces")) == ["This replaces CO-001, now void."]
}
