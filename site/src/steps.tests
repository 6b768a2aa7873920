// What a person does on the page, for the page tests to share.
import test_tabs { BrowserTab, css }

pub fn card(title: Str) -> Text { css(".deliverable[aria-label='{title}']") }

pub fn drag_to(tab: BrowserTab, title: Str, stage: Str) {
  tab.drag("Move {title}", css(".stage-{stage} .cards"))
}

pub fn answer(tab: BrowserTab, asker: Str, cause: Str, note: Str = "Try it in blue") {
  tab.type("What changed?", note)
  tab.click(asker)
  tab.click(cause)
}

pub fn titles_in(tab: BrowserTab, stage: Str) -> List<Text> { tab.texts(css(".stage-{stage} h3")) }

// Returns the included, absorbed and billable hours, and the money that's not yet billed.
pub fn figures(tab: BrowserTab) -> List<Text> {
  tab.texts(css(".summary .figure, .to-bill strong"))
}
