import test_tabs { css, open_tab }
import ../screen {
  field, missed_answer, missed_lines, open_missed_answer, search_for, shortlisted, symbols,
}

with test_tabs

test "an answer is hidden until it's asked for, and is then worked line by line" {
  tab = open_tab("/")
  expect tab.count(css(".working")) == 0

  tab.click("Answer to 6 sin(x^2)")
  expect symbols(tab, ".line")
    == ["ddx[6sin(x2)]", "=6⋅ddx[sin(x2)]", "=6cos(x2)⋅ddx[x2]", "=6cos(x2)⋅2x", "=12xcos(x2)"]
  expect tab.texts(css(".working small"))
    == ["Constant multiple", "Chain rule · Sine and cosine", "Power rule", "Algebra"]

  tab.click("Answer to 6 sin(x^2)")
  expect tab.count(css(".working")) == 0
}

test "an answer uses the tutor's letter, and isn't repeated if it's already tidy" {
  tab = search_for("t^#")
  tab.click("Answer to t^7")
  expect symbols(tab, ".line") == ["ddt[t7]", "=7t6"]
}

test "a new search or page hides the answers again" {
  tab = open_tab("/")
  tab.click("Answer to 6 sin(x^2)")
  tab.click("More")
  expect tab.count(css(".working")) == 0

  tab.click("Back")
  tab.click("Answer to 6 sin(x^2)")
  tab.type(field, "# sin(x^2)")
  expect shortlisted(tab).has("6 sin(x^2)") and tab.count(css(".working")) == 0
}

test "the missed problem is worked out too, unless it needs an untaught rule" {
  set_time_limit(120s)
  tab = search_for("ln(11x + 13)")
  expect missed_answer(tab, parts: "mfrac > *") == ["11", "11x+13"]

  tab.click("Quotient rule")
  tab.click("Natural log")
  expect tab.count(css(".problem")) == 0
  expect tab.is_visible("No wonder. It needs what’s not yet taught: Natural log.")
}

test "a typed problem that collapses is still worked out, and its last line is canceled" {
  set_time_limit(120s)
  tab = search_for("x")
  for (typed, last) in [
    ("(x^2 - 1)/(x - 1)", "=1"),
    ("(x + 1)/(x^2 - 1)", "=−1(x−1)2"),
    ("4 ln(4x + 6)", "=82x+3"),
    ("(3x)^20", "=60(3x)19"),
  ] {
    tab.type(field, typed)
    open_missed_answer(tab)
    expect missed_answer(tab) == [last]
  }
}

test "a pattern has no answer of its own, and nor has a huge formula" {
  tab = search_for("trig(x)")
  expect tab.count(css(".missed")) == 0
  tab.type(field, "√".repeat(119) + "x")
  expect tab.texts(css(".missed p")) == ["It’s too long to work out here."]
}

test "a constant over a multiple of a power is worked the same, whatever the quotient rule's tick" {
  set_time_limit(120s)
  tab = search_for("3/(4x^2)")
  open_missed_answer(tab)
  for _ in 0..2 {
    expect tab.texts(css(".missed .needs li")) == ["Constant multiple", "Power rule", "Depth 1"]
    expect missed_lines(tab)
      == ["ddx[34x2]", "=ddx[34⋅x−2]", "=34⋅ddx[x−2]", "=34⋅(−2x−3)", "=−32x3"]
    expect tab.count(css(".fresh .problem")) == 3
    tab.click("Quotient rule")
  }
}

test "the missed problem's open answer follows the quotient rule's tick, and stays a fraction" {
  set_time_limit(120s)
  tab = search_for("5/(t + 1)")
  open_missed_answer(tab)
  usual = symbols(tab, ".missed")
  expect tab.texts(css(".working small"))[0] == "Quotient rule"

  tab.click("Quotient rule")
  expect symbols(tab, ".missed .question mfrac > *") == ["5", "t+1"]
  expect missed_lines(tab)[..2] == ["ddt[5t+1]", "=ddt[5(t+1)−1]"]
  expect missed_lines(tab).last() == "=−5(t+1)2"
  expect tab.texts(css(".missed .depth")) == ["Depth 1"]
  expect not tab.has_text(css(".missed"), "Quotient rule")

  tab.click("Quotient rule")
  expect symbols(tab, ".missed") == usual
}
