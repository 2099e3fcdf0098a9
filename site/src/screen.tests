// Steps and questions that the page tests share.
import test_tabs { BrowserTab, css, open_tab }

pub const field = "The problem they missed"

pub fn search_for(text: Str) -> BrowserTab {
  tab = open_tab("/")
  tab.type(field, text)
  tab
}

// The symbols that are drawn in each element, run together, so x² + 1 is "x2+1".
pub fn symbols(tab: BrowserTab, selector: Str) -> List<Text> {
  tab.texts(css(selector)).map(text => text.words().list().join(""))
}

pub fn shortlisted(tab: BrowserTab) -> List<Text> { tab.texts(css(".results h3")) }

// That's the width of A4, less a browser's usual margins.
pub fn lay_out_on_paper(tab: BrowserTab) {
  tab.set_printing(true)
  tab.resize(718, 1047)
}
