// What earlier builds saved still opens as it did. rules/old_data.stet says what that relies on.
import test_tabs { css, open_tab, role }
import ./steps {
  add_card, copied, cost, figures, issue, open_with, preview, stamps, titles_in, to_card, to_order,
  void_order,
}

with test_tabs

// The build before estimates saved this. Its new scope has had 3 hours on an order that was voided,
// those and 1 more on the next, 1.5 waived, and 2 that aren't billed yet.
const before_estimates: [u8] = embed "old_data/before_estimates.json"

test "what was saved before estimates has the same figures and orders, and nothing held" {
  tab = open_with(before_estimates)
  expect figures(tab) == ["8 h", "1.5 h", "6 h", "$200.00"]
  expect tab.count(css(".held")) == 0
  tab.click(role(:tab, "Hours"))
  expect tab.texts(css("tbody td:nth-child(5)"))
    == ["Not yet billed", "Waived", "CO-002", "CO-002", ""]
  to_order(tab, "CO-002")
  expect tab.texts(css(".order .sum, .order .state"))
    == ["$200.00", "Not yet billed", "$400.00", "Issued", "$300.00", "Void"]
  expect tab.texts(css(".replaces")) == ["This replaces CO-001, now void."]
}

// The build that put our own ideas on orders saved this. Its CO-001 has one that stayed in Brief,
// and one that reopened the brief.
const ideas_on_an_order: [u8] = embed "old_data/ideas_on_an_order.json"

test "an order that was issued with our ideas on it reads as it did" {
  tab = open_with(ideas_on_an_order)
  to_order(tab, "CO-001")
  expect tab.texts(css(".paper .told p")) == [
    "Briefed",
    "Our idea Their logo is dreadful",
    "Asked by Dan, Atlas",
    "Brief signed off",
    "Our idea Add a mascot",
    "Sent back to Brief by Jo, Atlas",
    "Reopened the signed-off brief",
    "New scope Add a banner",
    "Asked by Atlas",
  ]
  expect copied(tab).ends_with("""
    History of Poster
      Mar 1: Briefed
      Mar 1: Asked by Dan, Atlas (Our idea: Their logo is dreadful)
      Mar 1: Brief signed off
      Mar 1: Sent back to Brief by Jo, Atlas (Our idea: Add a mascot)
        Reopened the signed-off brief
      Mar 1: Asked by Atlas (New scope: Add a banner)

    """)
}

test "the order that replaces that one leaves our ideas off, and the void one still has them" {
  tab = open_tab("/")
  tab.store(:unsent, "agency", ideas_on_an_order.utf8_lossy())
  void_order(tab, "CO-001")
  issue(tab, "CO-002")
  tab.reload()
  to_order(tab, "CO-002")
  expect tab.texts(css(".paper .told p")) == [
    "Briefed",
    "Brief signed off",
    "Back to Brief for our own work, at no charge",
    "New scope Add a banner",
    "Asked by Atlas",
  ]
  tab.click("Show CO-001")
  expect tab.texts(css(".paper .stamp")) == ["Our idea", "Our idea", "New scope"]
}

// The build that limited only hours saved this. It billed 5 hours at $100 and 3 at $80, though the
// client had agreed to $640.00 for all 8.
const past_the_agreed_amount: [u8] = embed "old_data/past_the_agreed_amount.json"

test "orders that were issued past the agreed amount keep their amounts" {
  tab = open_with(past_the_agreed_amount)
  to_order(tab, "CO-002")
  expect tab.texts(css(".order .sum")) == ["$0.00", "$240.00", "$500.00"]
  expect tab.texts(css(".limited, .charge .amount")) == ["$240.00"]
  expect tab.is_visible("$740.00 billed so far")
}

test "the draft that replaces one of those is limited, and the void order keeps its amount" {
  tab = open_with(past_the_agreed_amount)
  void_order(tab, "CO-002")
  expect tab.texts(css(".seal, .total strong")) == ["Void", "$240.00"]
  tab.click("Show Draft")
  expect tab.texts(css(".replaces, .limited, .total > *")) == [
    "This replaces CO-002, now void.",
    "Limited to the $640.00 agreed, less $500.00 already billed.",
    "Total for 3 h",
    "$140.00",
  ]
}

// The build that put our notes on hours under an order's lines saved this.
const note_on_an_order: [u8] = embed "old_data/note_on_an_order.json"

test "an order that was issued with a note on hours keeps it, and the one in its place has none" {
  tab = open_with(note_on_an_order)
  to_order(tab, "CO-001")
  expect tab.texts(css(".seal, .change small")) == ["Issued", "Mar 1, 1 h: Client is hopeless"]
  void_order(tab, "CO-001")
  expect tab.texts(css(".seal, .change small")) == ["Void", "Mar 1, 1 h: Client is hopeless"]
  tab.click("Show Draft")
  expect tab.texts(css(".seal, .change small")) == ["Draft", "Mar 1, 1 h"]
}

// The build that gave a fix's version a round of its own saved this. Its v3 only delivers our fix,
// and CO-001 bills the feedback on it.
const extra_round: [u8] = embed "old_data/extra_round.json"

test "a card that was judged by the earlier rules keeps its verdicts and its order, and v3 keeps its one round" {
  set_time_limit(2m)
  tab = open_with(extra_round)
  verdicts: List<Text> = ["Round 1", "Round 2", "Our fix", "Extra round 3"]
  to_order(tab, "CO-001")
  expect stamps(tab) == verdicts
  expect tab.texts(css(".seal, .reason, .total strong"))
    == ["Issued", "Round 3 of feedback, on v3. Asked for by Acme.", "$300.00"]
  to_card(tab)
  expect stamps(tab) == verdicts and cost(tab) == ["3 of 2 rounds", "$0.00"]
  expect preview(tab).starts_with("This joins the round that v3 already has")
}

test "what an earlier build saved is kept, and is moved once there's room" {
  laptop = open_tab("/", browser: "laptop")
  add_card(laptop, "Cups")
  tab = open_tab("/")
  tab.store(:local, "agency", laptop.stored(:unsent, "agency"))
  tab.set_storage_full(each(false, true))
  tab.reload()
  tab.set_storage_full(false)
  add_card(tab, "Lids")
  tab.reload()
  expect titles_in(tab, "brief") == ["Welcome emails", "Cups", "Lids"]
  expect tab.stored(:local, "agency") is none
}
