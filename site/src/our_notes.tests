// Our notes on hours stay off the client's order, and stay on our own screens.
import test_tabs { BrowserTab, css, role }
import ./steps { back_up, click_all, copied, issue, log, open_new_scope, to_draft, to_order }

with test_tabs

// Leaves the draft showing.
fn draft_with_a_note() -> BrowserTab {
  tab = open_new_scope()
  tab.type("Note", "Client is hopeless")
  log(tab, "1")
  to_draft(tab)
  tab
}

test "the draft, and the order that's issued, list an entry's date and hours without its note" {
  tab = draft_with_a_note()
  if each(false, true) {
    issue(tab, "CO-001")
    tab.reload()
    to_order(tab, "CO-001")
    expect tab.texts(css(".seal")) == ["Issued"]
  }

  expect tab.texts(css(".change small")) == ["Mar 1, 1 h"]
  var shown = copied(tab) + tab.screen()
  tab.set_printing(true)
  shown.add(tab.screen())
  expect not shown.contains("hopeless")
}

test "Hours, its export and a backup keep the note on billed hours" {
  tab = draft_with_a_note()
  issue(tab, "CO-001")
  click_all(tab, [role(:tab, "Hours"), "CSV"])
  expect tab.has_text(css("tbody"), "Client is hopeless")
  expect tab.downloads()[0].text().contains("Client is hopeless,Billable,CO-001,1.00")
  expect back_up(tab).contains("Client is hopeless")
}
