import test_tabs { BrowserTab, css, open_tab }

with test_tabs

const lost_rules = "The saved rules couldn’t be read, so every rule was ticked again."
const lost_sheet = "The saved worksheet couldn’t be read, so an empty one was begun."

// Whether the notice shows on both tabs. The finder is left open.
fn says_on_both_tabs(tab: BrowserTab, notice: Str) -> Bool {
  tab.click(css("[role=tab]", showing: "Worksheet"))
  is_on_worksheet = tab.is_visible(notice)
  tab.click("Find problems")
  is_on_worksheet and tab.is_visible(notice)
}

test "damaged rules are all ticked again, with a notice that stays until it's dismissed" {
  set_time_limit(120s)
  tab = open_tab("/")
  expect not tab.is_visible(lost_rules) and not tab.is_visible(lost_sheet)
  tab.click("Chain rule")
  tab.store(:local, "syllabus", `{"untaught":["chain"`)
  tab.reload()
  expect tab.is_visible("14 of 14")
  expect says_on_both_tabs(tab, lost_rules) and not tab.is_visible(lost_sheet)

  tab.click("Chain rule")
  expect says_on_both_tabs(tab, lost_rules)
  tab.click("Dismiss")
  expect not tab.is_visible(lost_rules)

  tab.reload()
  expect not tab.is_checked("Chain rule") and not tab.is_visible(lost_rules)
}

test "the notice of a damaged worksheet outlasts an Add, and isn't printed" {
  set_time_limit(120s)
  tab = open_tab("/")
  tab.store(:local, "worksheet", `[{"text":"x^3"`)
  tab.reload()
  expect tab.is_visible(lost_sheet) and not tab.is_visible(lost_rules)

  tab.click("Add 6 sin(x^2)")
  tab.click("Worksheet (1)")
  expect tab.count(css(".questions .formula")) == 1 and tab.is_visible(lost_sheet)
  tab.set_printing(true)
  expect tab.is_visible(css(".questions .formula")) and not tab.is_visible(lost_sheet)
}
