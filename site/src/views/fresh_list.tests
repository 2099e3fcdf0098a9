import test_tabs { BrowserTab, css, open_tab }
import ../screen { all_listed, field, search_for, shortlisted, symbols }

with test_tabs

const more = "More fresh problems"
const back = "Back to earlier fresh problems"

fn shown(tab: BrowserTab) -> List<Text> { tab.texts(css(".fresh h3")) }

fn note(tab: BrowserTab) -> List<Text> { tab.texts(css(".fresh .held")) }

test "the page opens on fresh problems above the bank's, with answers hidden and no highlights" {
  set_time_limit(120s)
  tab = open_tab("/")
  expect tab.texts(css("main h2"))
    == ["Fresh problems like it", "33 problems with this shape", "The one they missed"]
  expect shown(tab) == ["cos(x^4)", "sin(x^3)", "cos(x^2)"] and shortlisted(tab)[0] == "6 sin(x^2)"
  expect symbols(tab, ".fresh .question") == ["cos(x4)", "sin(x3)", "cos(x2)"]
  expect tab.texts(css(".fresh .needs li"))
    == [Text("Power rule"), "Sine and cosine", "Chain rule", "Depth 2"].repeat(3)
  expect tab.count(css(".working, .fresh .matched, .fresh .held")) == 0

  tab.click("Answer to sin(x^3)")
  expect symbols(tab, ".fresh li:last-child .line") == ["=3x2cos(x3)"]
}

test "each list has its own Back and More, and a new formula or filter starts over" {
  set_time_limit(120s)
  tab = open_tab("/")
  expect tab.is_disabled(back)
  seen = all_listed(tab, ".fresh")
  expect seen.size == 12 and tab.texts(css(".range")) == ["10–12", "1–3"]
  tab.click("More")
  tab.click(back)
  expect tab.texts(css(".range")) == ["7–9", "4–6"] and shown(tab) == seen[6..9]
  expect tab.texts(css(".fresh .label")) == ["7.", "8.", "9."]

  tab.click("Natural log")
  expect shown(tab) == seen[..3]
  tab.click(more)
  tab.click(more)
  tab.click(more)
  tab.type(field, "sqrt(x)")
  expect shown(tab) == ["2sqrt(x)", "3sqrt(x)", "4sqrt(x)"]
  tab.click(more)
  tab.click(more)
  expect tab.texts(css(".fresh .range")) == ["7–8"] and tab.is_disabled(more)
}

test "a pattern or a constant has no fresh list" {
  set_time_limit(120s)
  tab = open_tab("/")
  expect tab.count(css(".fresh")) == 1
  for typed in ["sin(_^2)", "trig(x^2)", "5", "d/dt 5", "x)"] {
    tab.type(field, typed)
    expect tab.count(css(".fresh")) == 0
  }
}

test "another order and letter get the same twelve after a reload, and one can be added" {
  set_time_limit(120s)
  tab = search_for("(3x^2 + 1) e^(2x)")
  expected = all_listed(tab, ".fresh").map(text => text.replace("x", "t"))
  expect expected.size == 12
  tab.type(field, "f(t) = e^(2t) (1 + 3t^2)")
  expect all_listed(tab, ".fresh") == expected
  tab.reload()
  tab.click("Add {expected[0]}")
  expect all_listed(tab, ".fresh") == expected

  tab.reload()
  tab.click("Worksheet (1)")
  expect symbols(tab, ".questions .formula") == ["(2t4+3)e4t"]
  tab.click("Chain rule")
  expect tab.is_visible("1 problem that you added is held back for what’s not yet taught.")
  expect tab.count(css(".questions .formula")) == 0
}

test "a problem that's in both lists is one entry on the worksheet" {
  set_time_limit(120s)
  tab = search_for("e^x cos x")
  expect shown(tab)[0] == "e^x sin(x)" and shortlisted(tab)[0] == "e^x sin(x)"
  tab.click(css(".fresh article:first-of-type .add"))
  expect tab.count("Added e^x sin(x)") == 2 and tab.is_visible("Worksheet (1)")
  tab.click(css(".results article:first-of-type .add"))
  expect tab.count("Add e^x sin(x)") == 2 and tab.is_visible("Worksheet (0)")
}

test "with fewer than three fresh problems the page says so, and with none it says why" {
  set_time_limit(120s)
  tab = search_for("e^x cos x")
  tab.click("Constant multiple")
  expect shown(tab) == ["e^x sin(x)"] and tab.count(css(".fresh .pager")) == 0
  expect note(tab)
    == ["There are no more. Others would need what’s not yet taught: Constant multiple."]
  tab.click("Constant multiple")
  tab.click("Product rule")
  expect shown(tab) == []
  expect note(tab) == ["There are none. They would need what’s not yet taught: Product rule."]

  tab.type(field, "sqrt(-e^x)")
  expect note(tab) == ["None could be made from this problem."]
  tab.type(field, "√".repeat(119) + "x")
  expect note(tab) == ["There are none, since the problem is too long to work out here."]

  tab.type(field, "sin(x^2)")
  tab.type("Least depth", "4")
  expect note(tab) == ["There are none. They would be outside your depth of nesting."]
  tab.click("Chain rule")
  expect note(tab) == [
    "There are none. They would be outside your depth of nesting, or need what’s not yet taught: Chain rule.",
  ]
}

test "a problem of depth 5 gets twelve while the slider reaches its top" {
  set_time_limit(120s)
  tab = search_for("ln(sqrt(cos^2(3x) + 1))")
  expect tab.texts(css(".missed .depth")) == ["Depth 5"]
  expect tab.texts(css(".fresh .depth")) == ["Depth 5", "Depth 5", "Depth 5"]
  widest = all_listed(tab, ".fresh")
  expect widest.size == 12
  tab.type("Least depth", "4")
  expect all_listed(tab, ".fresh") == widest

  tab.type("Least depth", "1")
  tab.type("Most depth", "3")
  expect shown(tab) == []
  expect note(tab) == ["There are none. They would be outside your depth of nesting."]
}

test "a fraction with the variable above its bar still waits for the quotient rule" {
  set_time_limit(120s)
  tab = open_tab("/")
  tab.click("Quotient rule")
  for typed in ["x/(x + 1)", "sin x/x"] {
    tab.type(field, typed)
    expect tab.count(css(".fresh .problem, .missed .problem")) == 0
    expect note(tab) == ["There are none. They would need what’s not yet taught: Quotient rule."]
    expect tab.texts(css(".missed .held"))
      == ["No wonder. It needs what’s not yet taught: Quotient rule."]
  }
}

test "with a rule unticked and the depth limited, only what held a problem back is blamed" {
  set_time_limit(120s)
  tab = search_for("sin(x)")
  tab.click("Constant multiple")
  tab.type("Most depth", "1")
  expect shown(tab) == ["cos(x)"]
  expect note(tab)
    == ["There are no more. Others would need what’s not yet taught: Constant multiple."]

  tab.type(field, "x^x")
  expect shown(tab) == []
  expect note(tab) == [
    "There are none. They would be outside your depth of nesting, or need what’s not yet taught: Constant multiple.",
  ]
}
