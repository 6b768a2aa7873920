// How hours, money and verdicts are put into words.
import locale
import time { Date }
import ./rules/rounds { Request, Verdict }
import ./rules/terms { Hours, Money, Terms }

pub fn hours(amount: Hours) -> Text { "{locale.number(amount, max_decimals: 2)} h" }

pub fn money(amount: Money, terms: Terms) -> Text { locale.money(amount, terms.currency.code) }

pub fn day(date: Date) -> Text { locale.date(date, :month_and_day) }

pub fn verdict_title(verdict: Verdict) -> Text {
  match verdict {
    :own_fix => "Our fix"
    :own_idea => "Our idea"
    :before_delivery => "Early feedback"
    :included_round(number) => "Round {number}"
    :extra_round(number) => "Extra round {number}"
    :reopened => "After approval"
    :new_scope => "New scope"
  }
}

// Names the approvals that a request went back on, as in "the signed-off concept".
pub fn reopened(request: Request) -> Text {
  locale.list(request.reopened.map(stage => if stage == :approved {
    "the approved work"
  } else {
    "the signed-off {stage.name}"
  }))
}
