import test_tabs { BrowserTab, css, in_row, open_tab, role }
import ../steps { click_all, figures }

with test_tabs

fn open_hours() -> BrowserTab {
  tab = open_tab("/")
  tab.click(role(:tab, "Hours"))
  tab
}

test "deliverables are ranked by their hours, on one scale" {
  tab = open_hours()
  expect tab.texts(css(".by-deliverable .amount"))
    == ["52 h", "23 h", "19 h", "18 h", "13 h", "11.5 h", "0 h"]
  expect tab.attribute(css("[aria-label='Log hours on Social teasers'] .scale"), "style")
    == "width: 25%;"
}

test "every entry is listed with its class, and a search has its own total and CSV" {
  tab = open_hours()
  expect tab.count(css("tbody tr")) == 17 and tab.texts(css(".listed")) == ["136.5 h listed"]
  tab.type(css("input[type=search]"), "logo refresh")
  expect tab.texts(css("tbody .class-name")) == ["Billable", "Included"]
  expect tab.texts(css(".listed")) == ["18 h listed"]
  tab.click("CSV")
  lines = tab.downloads()[0].text().lines()
  expect lines.size == 3
  expect lines[1].ends_with(
    "Logo refresh,New scope: Add a round version for the cup lids,Drew the lid mark,Billable,CO-001,4.00"
  )
}

test "hours can be removed until they're billed" {
  tab = open_hours()
  tab.double_click(in_row("New wireframes", "Remove these hours"))
  expect figures(tab) == ["108.5 h", "9.5 h", "15.5 h", "$1,610.00"]
  expect tab.count(in_row("Drew the lid mark", "Remove these hours")) == 0
}

test "each hour says where its billing stands" {
  tab = open_tab("/")
  click_all(tab, [
    css(".to-bill"),
    "Waive: Change the green to navy on all three",
    role(:tab, "Hours"),
  ])
  for (note, billing) in [
    ("New colors and print proofs", "Waived"),
    ("New wireframes", "Not yet billed"),
    ("Drew the lid mark", "CO-001"),
  ] {
    expect tab.texts(in_row(note, css("td"))).has(billing)
  }
}
