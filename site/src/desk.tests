// Saving, when the browser's storage is full or the browser is killed.
import test_tabs { open_tab, role }
import ./steps { add_card, figures, issue, titles_in }

with test_tabs

test "work that can't be saved stays on the page with a warning, and goes with the next save" {
  tab = open_tab("/")
  warning = "Your changes couldn't be saved on this device."
  tab.set_storage_full(true)
  add_card(tab, "Cups")

  // Refusing an order doesn't take the unsaved work with it.
  issue(tab, "CO-002")
  tab.click(role(:tab, "Board"))
  expect titles_in(tab, "brief") == ["Welcome emails", "Cups"] and tab.screen().contains(warning)
  tab.set_storage_full(false)
  add_card(tab, "Lids")
  expect not tab.screen().contains(warning)
  tab.reload()
  expect titles_in(tab, "brief") == ["Welcome emails", "Cups", "Lids"]
  expect figures(tab)[3] == "$2,030.00"
}

test "an order stays issued if the browser is killed just afterward" {
  tab = open_tab("/")
  add_card(tab, "Cups")
  on_disk = tab.stored(:local, "agency")
  issue(tab, "CO-002")

  // A browser can take a minute to write this area to the disk, so a crash sets it back.
  tab.store(:local, "agency", on_disk)
  tab.reload()
  expect figures(tab)[3] == "$0.00"
}
