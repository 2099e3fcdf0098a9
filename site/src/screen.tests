// Steps and questions that the page tests share.
import test_tabs { BrowserTab, css, open_tab }

pub const field = "The problem they missed"

pub fn search_for(text: Str) -> BrowserTab {
  tab = open_tab("/")
  tab.type(field, text)
  tab
}

// The symbols that are drawn in each element, run together, so x² + 1 is "x2+1".
pub fn symbols(tab: BrowserTab, selector: Str) -> List<Text> {
  tab.texts(css(selector)).map(text => text.words().list().join(""))
}

pub fn shortlisted(tab: BrowserTab) -> List<Text> { tab.texts(css(".results h3")) }

// The problems on this page and every later one, of the list ".fresh" or ".results".
pub fn all_listed(tab: BrowserTab, list: Str) -> List<Text> {
  more = css("{list} .pager button", text: "More")
  var seen = tab.texts(css("{list} h3"))
  while not tab.is_disabled(more) {
    expect seen.size % 3 == 0
    tab.click(more)
    seen.append(tab.texts(css("{list} h3")))
  }

  expect Set.of(seen).size == seen.size
  seen
}

// The answer has to be hidden until now.
pub fn open_missed_answer(tab: BrowserTab) {
  expect missed_lines(tab) == []
  tab.click(css(".missed [aria-expanded]"))
}

// Each line of the missed problem's worked answer. There are none while it's hidden.
pub fn missed_lines(tab: BrowserTab) -> List<Text> { symbols(tab, ".missed .line") }

// Its last line, or the parts of that line which match the selector. This opens it if need be.
pub fn missed_answer(tab: BrowserTab, parts: Str = ".line") -> List<Text> {
  if missed_lines(tab).is_empty() { open_missed_answer(tab) }
  symbols(tab, ".missed li:last-child {parts}")
}

// That's the width of A4, less a browser's usual margins.
pub fn lay_out_on_paper(tab: BrowserTab) {
  tab.set_printing(true)
  tab.resize(718, 1047)
}
