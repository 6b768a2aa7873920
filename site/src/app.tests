import test_tabs { css, open_tab, role }
import ./steps { add_card, click_all, figures, issue, record, stamps, titles_in, to_draft }

with test_tabs

test "a first visit shows the sample's cards and figures" {
  tab = open_tab("/")
  expect tab.texts(css(".stage-production h3")) == ["Launch film", "Social teasers"]
  expect tab.texts(css(".count")) == ["1", "1", "2", "2", "1"]
  expect tab.texts(css(".summary .figure")) == ["108.5 h", "9.5 h", "18.5 h"]
  expect tab.texts(css(".summary .aside"))
    == ["covered by the fee", "$1,330.00 on us", "$560.00 billed so far"]
  expect tab.texts(css(".to-bill strong")) == ["$2,030.00"]
  expect tab.count(css(".held")) == 0
}

test "a card shows its rounds, its hours and why it came back" {
  tab = open_tab("/")
  expect tab.texts(css(".stage-production .rounds")) == ["3 of 2 rounds", "0 of 2 rounds"]
  expect tab.count(css(".stage-production .dots .used.included")) == 2
  expect tab.count(css(".stage-production .dots .used.billable")) == 1
  expect tab.texts(css(".stage-production .logged")) == ["52 h", "13 h"]
  expect tab.texts(css(".deliverable .stamp")) == ["After approval", "Extra round 3", "Our idea"]
  expect tab.texts(css(".deliverable .reopened")) == ["Reopened the signed-off concept"]
  expect tab.count(css(".warning-line")) == 1
  expect tab.has_text(css("[aria-label='Window posters']"), "Feedback now is extra")
}

test "README.md's example runs as shown, from a new contract to an issued order" {
  set_time_limit(2m)
  tab = open_tab("/")
  tab.click("Start your own")
  for (field, text) in [
    ("Project", "Atlas"),
    ("Client", "Map Museum"),
    ("Your agency", "Northlight"),
    ("Rounds per deliverable", "1"),
    ("Rate for an extra hour", "100"),
  ] {
    tab.type(field, text)
  }

  tab.click("Save")
  add_card(tab, "Poster")
  click_all(tab, ["Open Poster", "Move to Concept", "Move to Production", "Deliver v1"])
  record(tab, "Feedback", "Production", hours: "3", note: "Make it warmer")
  tab.click("Deliver v2")
  record(tab, "Our mistake", "Production", hours: "1", note: "The date is wrong")
  tab.click("Deliver v3")
  record(tab, "Feedback", "Production", hours: "2", note: "Try it in blue")
  expect stamps(tab) == ["Round 1", "Our fix", "Extra round 2"]
  to_draft(tab)
  expect figures(tab) == ["3 h", "1 h", "2 h", "$200.00"]
  expect tab.texts(css(".change strong, .line-hours, .charge .amount, .paper h4"))
    == ["Poster: Try it in blue", "2 h", "$200.00", "Poster"]
  issue(tab, "CO-001")
  expect tab.texts(css(".seal")) == ["Issued"]
  expect tab.is_visible("$200.00 billed so far") and figures(tab)[3] == "$0.00"
}

test "a new deliverable starts in the brief, and needs a name" {
  tab = open_tab("/")
  add_card(tab, "  ")
  add_card(tab, " Menu boards ")
  expect titles_in(tab, "brief") == ["Welcome emails", "Menu boards"]
  expect tab.value("New deliverable") == ""
}

test "a stage is signed off from its card, which then moves on" {
  tab = open_tab("/")
  tab.click("Sign off the concept of Landing page")
  expect tab.texts(css(".stage-production [aria-label='Landing page'] .signed"))
    == ["Signed off: brief, concept"]
  expect tab.count(css(".card-sheet")) == 0
}

test "every screen fits a phone, even with a long word in a title" {
  tab = open_tab("/")
  tab.resize(360, 740)
  add_card(tab, "W".repeat(80))
  for screen in ["Board", "Hours", "Change orders"] {
    tab.click(role(:tab, screen))
    expect not tab.overflows_horizontally(css("html"))
  }
}

test "clicking and typing at random never breaks the page" {
  set_time_limit(2m)
  open_tab("/").run_random_steps(80)
}

test "each part of the hours bar is as wide as its share" {
  tab = open_tab("/")
  widths = ["included", "absorbed", "billable"].map(
    class => tab.bounding_box(css(".summary .hours-bar .{class}")).width
  )
  hours = widths.map(width => (width / widths.sum() * 136.5).to_fixed(1))
  expect hours == ["108.5", "9.5", "18.5"]
}
