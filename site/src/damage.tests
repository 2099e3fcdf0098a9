import test_tabs { BrowserTab, css, open_tab, wait }

with test_tabs

const lost_rules = "The saved rules couldn’t be read, so check which are ticked."
const lost_sheet = "The saved worksheet couldn’t be read, so problems may be missing from it."

// Whether the notice shows on both tabs. The finder is left open.
fn says_on_both_tabs(tab: BrowserTab, notice: Str) -> Bool {
  tab.click(css("[role=tab]", showing: "Worksheet"))
  is_on_worksheet = tab.is_visible(notice)
  tab.click("Find problems")
  is_on_worksheet and tab.is_visible(notice)
}

test "damaged rules are all ticked again, with a notice that stays until it's dismissed" {
  set_time_limit(120s)
  tab = open_tab("/")
  expect not tab.is_visible(lost_rules) and not tab.is_visible(lost_sheet)
  tab.click("Chain rule")
  tab.store(:local, "syllabus", `{"untaught":["chain"`)
  tab.reload()
  expect tab.is_visible("14 of 14")
  expect says_on_both_tabs(tab, lost_rules) and not tab.is_visible(lost_sheet)

  tab.click("Chain rule")
  expect says_on_both_tabs(tab, lost_rules)
  tab.click("Dismiss")
  expect not tab.is_visible(lost_rules)

  tab.reload()
  expect not tab.is_checked("Chain rule") and not tab.is_visible(lost_rules)
}

test "the notice of a damaged worksheet outlasts an Add and a link, and isn't printed" {
  set_time_limit(120s)
  tab = open_tab("/")
  tab.store(:local, "worksheet", `[{"text":"x^3"`)
  tab.reload()
  expect tab.is_visible(lost_sheet) and not tab.is_visible(lost_rules)

  tab.click("Add 6 sin(x^2)")
  tab.click("x^# e^_")
  tab.click("Worksheet (1)")
  expect tab.count(css(".questions .formula")) == 1 and tab.is_visible(lost_sheet)
  tab.set_printing(true)
  expect tab.is_visible(css(".questions .formula")) and not tab.is_visible(lost_sheet)
}

// The text cut short at each place, with each character gone, and replaced by other JSON.
fn damaged(text: Str) -> List<Text> {
  List.filled_by(text.size, at => Text(text[..at]))
    + List.filled_by(text.size, at => "{text[..at]}{text[at + 1..]}")
    + ["null", "0", `""`, `{}`, "[null]", `[{}]`, `{"untaught":null}`]
}

// Each damage comes while the page is open, after the last was dismissed and the text put back.
fn expect_each_damage_told(tab: BrowserTab, key: Str, notice: Str) {
  good = tab.stored(:local, key) else panic("nothing was saved")
  for text in damaged(good) {
    tab.store(:local, key, text)

    // If only a problem's text is damaged, the worksheet is still read, and lists that problem.
    told = tab.count(css(".toast", showing: notice))
    expect (text, told + tab.count(css(".unreadable"))) == (text, 1)
    if told == 1 { tab.click("Dismiss") }
    tab.store(:local, key, good)
    expect tab.count(css(".toast, .unreadable")) == 0
  }
}

test "however the rules or the worksheet are damaged, the page says so" {
  set_time_limit(5m)
  (key, notice) = each(("syllabus", lost_rules), ("worksheet", lost_sheet))
  tab = open_tab("/?q=x")
  tab.click("Chain rule")
  tab.click(css(".missed .add"))
  tab.click("Worksheet (1)")
  expect_each_damage_told(tab, key, notice)
}

test "rules that are still JSON, but have lost their list, aren't taken for all taught" {
  set_time_limit(120s)
  tab = open_tab("/")
  tab.store(:local, "syllabus", `{"untaugt":["chain"]}`)
  tab.reload()
  expect tab.is_visible(lost_rules)
}

test "each window is told of each damage once, though another saves over it" {
  set_time_limit(120s)
  (tab, other) = (open_tab("/"), open_tab("/"))
  tab.store(:local, "syllabus", "?")
  tab.store(:local, "worksheet", "?")
  other.click("Add 6 sin(x^2)")
  tab.click("Chain rule")
  wait(1m)
  for window in [tab, other] {
    expect window.is_visible(lost_rules) and window.is_visible(lost_sheet)
    expect window.count(css(".toast")) == 2
  }
}

test "a notice that's dismissed doesn't come back when the damage is saved over" {
  set_time_limit(120s)
  tab = open_tab("/")
  tab.store(:local, "syllabus", "?")
  tab.click("Dismiss")
  tab.click("Chain rule")
  expect not tab.is_visible(lost_rules)
}
